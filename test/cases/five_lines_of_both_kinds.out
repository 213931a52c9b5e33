24 spokes carry 824 N, tried at 360 angles under 6 loads.
Tensions are in newtons.

spoke  side   rest  low  high  swing  rolling  0                 1400
    1  left    804   68   961    893      427  .===========|===......
    2  right  1002  264  1290   1026      438  ....===========|=====.
    3  left    818   58   973    915      442  ============|===......
    4  right   836   98  1212   1114      438  .============|======..
    5  left    880  144  1037    893      427  ..===========|===.....
    6  right  1045  307  1333   1026      438  ....============|====.
    7  left    665    0   820    820      442  ==========|==.........  SLACK
    8  right   978  240  1354   1114      438  ...============|======
    9  left    821   85   978    893      427  .===========|===......
   10  right  1006  268  1294   1026      438  ....===========|=====.
   11  left    794   34   949    915      442  ============|==.......  nearly slack
   12  right   834   96  1210   1114      438  .============|======..
   13  left    948  212  1105    893      427  ...===========|===....
   14  right  1002  264  1290   1026      438  ....===========|=====.
   15  left    581    0   736    736      442  =========|==..........  SLACK
   16  right  1177  439  1553   1114      438  ......============|===  too tight
   17  left    864  128  1021    893      427  ..===========|===.....
   18  right   671    0   959    959      438  ==========|=====......  SLACK
   19  left    912  152  1067    915      442  ..============|==.....
   20  right  1045  307  1421   1114      438  ....============|=====  too tight
   21  left    690    0   847    847      427  ==========|===........  SLACK
   22  right  1041  303  1329   1026      438  ....============|====.
   23  left    770   10   925    915      442  ============|==.......  nearly slack
   24  right   899  161  1275   1114      438  ..============|======.

Slack when hitting a bump: spokes 7, 15, 18, 21.
The rim is 1.34 mm out of true, and 0.30 mm is allowed.

Turn 5 nipples:
  spoke 5   left   loosen   2 quarter turns  from 880 N to 830 N
  spoke 6   right  loosen   3 quarter turns  from 1045 N to 931 N
  spoke 15  left   tighten  4 quarter turns  from 581 N to 828 N
  spoke 17  left   tighten  2 quarter turns  from 864 N to 831 N
  spoke 18  right  tighten  3 quarter turns  from 671 N to 931 N

Every spoke will then stay between 65 N and 1398 N under all loads.
The rim will be 0.22 mm out of true, and 0.30 mm is allowed.
