runner,time
Lin Wu,31:07
Max Field,31:44
Ada Cole,33:20
Sam Roy,33:58
