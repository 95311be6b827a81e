d8fdd29c{"roster":{"enrolled":{"ann":{"acked":["ann:4"],"joined_at":[]},"bob":{"acked":["ann:4"],"joined_at":[]},"cy":{"acked":[],"joined_at":[]}},"retired":[],"applied":["ann:4"]},"document":[{"id":"ann:1","text":"ab"}],"held":[],"history":{"chains":{"ann":[]}},"compacted":["ann:4"],"purged_through":["ann:3"]}
