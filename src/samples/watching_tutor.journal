2c3eb7bf{"roster":{"enrolled":{"ann":{"acked":["ann:15"],"joined_at":[]},"bob":{"acked":["ann:15","bob:17"],"joined_at":[]},"tutor":{"acked":[],"joined_at":[]}},"retired":[],"applied":["ann:15","bob:17"]},"document":[{"id":"ann:1","text":"hello ","deleted_by":["bob:17"]},{"id":"ann:7","text":"w"},{"id":"bob:16","text":"e"},{"id":"ann:8","text":"orld","deleted_by":["ann:15"],"step":-1}],"held":[],"history":{"chains":{"ann":[{"op":{"type":"insert","id":"ann:1","prev":0,"text":"hello world"}},{"op":{"type":"erase","id":"ann:12","prev":11,"from":"ann:11","to":"ann:8"}}],"bob":[{"op":{"type":"insert","id":"bob:16","prev":0,"after":"ann:7","text":"e"}},{"op":{"type":"delete","id":"bob:17","prev":16,"chars":["ann:1-6"]}}]}},"compacted":[],"purged_through":[]}
