1ec12790{"roster":{"enrolled":{"ann":{"acked":["ann:4"],"joined_at":[]},"cy":{"acked":[],"joined_at":["ann:4"]}},"retired":[],"applied":["ann:4"]},"document":[{"id":"ann:1","text":"ab"},{"id":"ann:3","text":"c","deleted_by":["ann:4"]}],"held":[],"history":{"chains":{"ann":[{"op":{"type":"insert","id":"ann:1","prev":0,"text":"abc"}},{"op":{"type":"delete","id":"ann:4","prev":3,"chars":["ann:3"]}}]}}}
f09db0d0{"edits":[{"type":"insert","id":"cy:4","prev":0,"after":"ann:3","text":"my work"}]}
