8b236eba{"roster":{"enrolled":{"ann":{"acked":["ann:4"],"joined_at":[]}},"retired":[],"applied":["ann:4"]},"document":[{"id":"ann:1","text":"ab"}],"held":[],"history":{"chains":{"ann":[]}}}
