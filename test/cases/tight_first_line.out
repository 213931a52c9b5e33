36 spokes carry 822 N, tried at 360 angles under 6 loads.
Tensions are in newtons.

spoke  side   rest  low  high  swing  rolling  0                 1600
    1  left   1099  535  1250    715      324  .......========|==....
    2  right  1235  616  1356    741      347  ........========|==...
    3  left   1029  458  1226    768      328  ......========|==.....
    4  right   519    0   636    636      335  =======|=.............  SLACK
    5  left   1132  568  1283    715      324  .......========|==....
    6  right  1086  467  1207    741      347  ......========|==.....
    7  left   1016  445  1213    768      328  ......=======|===.....
    8  right  1131  529  1248    719      335  .......========|==....
    9  left    973  409  1124    715      324  .....========|==......
   10  right  1086  467  1278    811      347  ......========|===....
   11  left   1107  536  1304    768      328  .......========|==....
   12  right  1167  559  1284    725      335  .......=========|=....
   13  left    290    0   441    441      324  ===|===...............  SLACK
   14  right  1119  486  1240    755      347  ......=========|==....
   15  left   1081  510  1278    768      328  .......=======|===....
   16  right  1171  569  1377    808      335  .......=========|==...
   17  left   1107  543  1258    715      324  .......========|==....
   18  right  1256  637  1377    741      347  ........=========|=...
   19  left   1130  559  1333    774      328  .......========|===...
   20  right  1241  639  1358    719      335  ........=========|=...
   21  left    939  375  1090    715      324  .....=======|==.......
   22  right  1109  490  1230    741      347  ......=========|=.....
   23  left   1078  507  1275    768      328  ......========|===....
   24  right  1122  520  1239    719      335  .......========|==....
   25  left   1126  562  1277    715      324  .......========|==....
   26  right  1166  547  1287    741      347  .......=========|=....
   27  left   1096  525  1293    768      328  .......========|==....
   28  right  1092  490  1209    719      335  ......=========|=.....
   29  left    997  433  1148    715      324  .....========|==......
   30  right  1151  532  1272    741      347  .......========|==....
   31  left   1017  446  1214    768      328  ......=======|===.....
   32  right  1141  539  1258    719      335  .......========|==....
   33  left   1005  441  1156    715      324  ......=======|==......
   34  right   630   11   751    741      347  ========|==...........  nearly slack
   35  left   1030  459  1227    768      328  ......========|==.....
   36  right  1235  633  1352    719      335  ........========|==...

Slack when braking: spoke 13.
Slack when swaying left: spoke 13.
Slack when hitting a bump: spokes 4, 13.
The rim is 0.15 mm out of true, and 1.00 mm is allowed.

Turn 3 nipples:
  spoke 13  left   tighten  8 quarter turns  from 290 N to 741 N
  spoke 14  right  tighten  5 quarter turns  from 1119 N to 1111 N
  spoke 12  right  tighten  7 quarter turns  from 1167 N to 1437 N

Every spoke will then stay between 60 N and 1559 N under all loads.
The rim will be 0.84 mm out of true, and 1.00 mm is allowed.
