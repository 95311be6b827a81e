13e8c5f6{"roster":{"enrolled":{"ann":{"acked":["ann:4"],"joined_at":[]},"cy":{"acked":[],"joined_at":[]}},"retired":[],"applied":["ann:4"]},"document":[{"id":"ann:1","text":"ab"}],"held":[],"history":{"chains":{"ann":[]}},"compacted":[]}
f09db0d0{"edits":[{"type":"insert","id":"cy:4","prev":0,"after":"ann:3","text":"my work"}]}
