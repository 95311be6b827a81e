ad0aaf3f{"roster":{"enrolled":{"ann":{"acked":["ann:5"],"joined_at":[]},"bob":{"acked":["ann:5"],"joined_at":[]}},"retired":[],"applied":["ann:5"]},"document":[{"id":"ann:1","text":"hello"}],"held":[],"history":{"chains":{"ann":[]}},"compacted":[],"purged_through":[]}
5cc7103d{"edits":[{"type":"delete","id":"bob:6","prev":0,"chars":["ann:5"]}]}
