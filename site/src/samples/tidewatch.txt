# An example to play with.
0:00 Ana joins
0:00 Ben joins
0:00 Chloe joins
0:00-0:11 Ana speaks
0:06-0:07 Ben speaks
0:12-0:36 Chloe speaks
0:21-0:22 Ana speaks
0:30 Dev joins
0:37-2:04 Ben shares
0:38-1:08 Ben speaks
0:52-0:53.5 Chloe speaks
1:22-1:38 Ben speaks
1:30-1:31 Ana speaks
1:39-1:44 Dev speaks
1:44-1:48 Ben speaks
1:49-2:03 Ana speaks
2:05-2:09 Dev speaks
2:09-2:13 Chloe speaks
2:13-2:17 Dev speaks
2:17-2:21 Chloe speaks
2:22-2:36 Ben speaks
2:28-2:29 Dev speaks
2:37 Dev leaves
2:37-2:50 Ana speaks
2:44-2:45 Chloe speaks
3:00 recording ends
