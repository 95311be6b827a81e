789747e7{"roster":{"enrolled":{"ann":{"acked":["ann:15"],"joined_at":[]},"bob":{"acked":[],"joined_at":[]}},"retired":[],"applied":["ann:15"]},"document":[{"id":"ann:1","text":"hello w"},{"id":"ann:8","text":"o","deleted_by":["ann:15"]},{"id":"ann:9","text":"r","deleted_by":["ann:14"]},{"id":"ann:10","text":"l","deleted_by":["ann:13"]},{"id":"ann:11","text":"d","deleted_by":["ann:12"]}],"held":[],"history":{"chains":{"ann":[{"op":{"type":"insert","id":"ann:1","prev":0,"text":"hello world"}},{"op":{"type":"delete","id":"ann:12","prev":11,"chars":["ann:11"]}},{"op":{"type":"delete","id":"ann:13","prev":12,"chars":["ann:10"]}},{"op":{"type":"delete","id":"ann:14","prev":13,"chars":["ann:9"]}},{"op":{"type":"delete","id":"ann:15","prev":14,"chars":["ann:8"]}}]}},"compacted":[],"purged_through":[]}
