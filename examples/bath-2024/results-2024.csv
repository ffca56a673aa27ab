runner,time
Joy Kent,1:09:41
Sam Roy,1:11:02
Eva Novak,1:15:30
