24 spokes carry 464 N, tried at 360 angles under 6 loads.
Tensions are in newtons.

spoke  side   rest  low  high  swing  rolling  0                 1400
    1  right  1048  663  1139    476      228  ..........======|=....
    2  left    803  452   918    466      232  .......=====|==.......
    3  right  1048  645  1162    518      239  ..........======|==...
    4  left    803  471   903    432      197  .......=====|==.......
    5  right  1048  663  1266    603      301  ..........======|===..
    6  left    803  446   874    429      210  .......=====|=........
    7  right  1048  607  1162    555      258  .........=======|==...
    8  left      0    0   100    100       31  |=....................  SLACK
    9  right  1048  653  1134    481      233  ..........======|=....
   10  left    803  447   882    434      217  .......=====|=........
   11  right  1048  645  1224    580      290  ..........======|===..
   12  left    803  471   902    431      196  .......=====|==.......
   13  right  1048  663  1139    475      228  ..........======|=....
   14  left    803  452   902    450      222  .......=====|==.......
   15  right  1048  645  1162    518      239  ..........======|==...
   16  left    803  471   903    432      198  .......=====|==.......
   17  right  1048  663  1141    478      228  ..........======|=....
   18  left    803  452   899    447      215  .......=====|==.......
   19  right  1048  645  1162    518      239  ..........======|==...
   20  left    803  471   903    432      197  .......=====|==.......
   21  right  1048  663  1146    483      240  ..........======|==...
   22  left    803  452   901    449      215  .......=====|==.......
   23  right  1048  645  1162    518      239  ..........======|==...
   24  left    803  471   903    432      197  .......=====|==.......

Slack when rolling: spoke 8.
Slack when pedalling: spoke 8.
Slack when braking: spoke 8.
Slack when swaying left: spoke 8.
Slack when swaying right: spoke 8.
Slack when hitting a bump: spoke 8.
The rim is taken to be true.

First tighten each spoke that measured 0 N until it only just pulls.
Turn 2 nipples:
  spoke 6  left  loosen   2 quarter turns  from 803 N to 523 N
    may now be off the chart
  spoke 8  left  tighten  4 quarter turns  from 0 N to 396 N
    may now be off the chart

Every spoke will then stay between 63 N and 1391 N under all loads.
The rim will be 0.72 mm out of true, and 1.00 mm is allowed.
