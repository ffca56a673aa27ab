runner,time
Tom Ash,2:24:18
Joy Kent,2:29:55
