ad0aaf3f{"roster":{"enrolled":{"ann":{"acked":["ann:5"],"joined_at":[]},"bob":{"acked":["ann:5"],"joined_at":[]}},"retired":[],"applied":["ann:5"]},"document":[{"id":"ann:1","text":"hello"}],"held":[],"history":{"chains":{"ann":[]}},"compacted":[],"purged_through":[]}
74a12732{"edits":[{"type":"insert","id":"ann:1","prev":0,"text":"goodbye"}]}
