36 spokes carry 646 N, tried at 360 angles under 6 loads.
Tensions are in newtons.

spoke  side   rest  low  high  swing  rolling  0                 1400
    1  left    760  441   807    366      183  ......=====|=.........
    2  right  1004  651  1095    444      203  ..........=====|==....
    3  left    813  480   862    381      191  .......=====|=........
    4  right   913  560  1031    471      203  ........======|==.....
    5  left    812  493   859    366      183  .......=====|=........
    6  right  1015  662  1106    444      203  ..........=====|==....
    7  left    785  452   834    381      191  .......=====|=........
    8  right   895  542  1013    471      203  ........======|=......
    9  left    771  452   818    366      183  .......=====|.........
   10  right   896  543   987    444      203  ........======|=......
   11  left    865  532   914    381      191  ........=====|=.......
   12  right   994  641  1112    471      203  ..........=====|==....
   13  left    816  497   863    366      183  .......=====|=........
   14  right   980  627  1071    444      203  .........======|=.....
   15  left    844  511   893    381      191  ........=====|=.......
   16  right   966  613  1084    471      203  .........======|==....
   17  left    809  490   856    366      183  .......=====|=........
   18  right   966  613  1057    444      203  .........======|=.....
   19  left    872  539   921    381      191  ........=====|=.......
   20  right   966  613  1084    471      203  .........======|==....
   21  left    834  515   902    387      184  ........=====|=.......
   22  right   994  641  1085    444      203  ..........=====|==....
   23  left    748  415   812    397      191  ......=====|=.........
   24  right   896  532  1014    482      203  ........======|=......
   25  left    781  439   828    389      183  ......======|=........
   26  right   166    0   257    257      192  ==|==.................  SLACK
   27  left    752  400   801    401      191  ......=====|=.........
   28  right   919  553  1037    484      203  ........======|==.....
   29  left    175    0   243    243      183  ==|=..................  SLACK
   30  right   884  518   975    457      203  ........=====|==......
   31  left    826  493   903    410      192  .......=====|==.......
   32  right   983  630  1115    485      203  .........======|==....
   33  left    744  425   791    366      183  ......=====|=.........
   34  right   920  567  1011    444      203  ........======|=......
   35  left    862  529   913    383      191  ........=====|=.......
   36  right   924  571  1043    472      203  ........======|==.....

Slack when rolling: spoke 26.
Slack when braking: spoke 26.
Slack when swaying left: spoke 29.
Slack when swaying right: spoke 26.
Slack when hitting a bump: spokes 26, 29.
The rim is 0.68 mm out of true, and 0.30 mm is allowed.

Turn 6 nipples:
  spoke 2   right  loosen   3 quarter turns  from 1004 N to 835 N
  spoke 6   right  loosen   4 quarter turns  from 1015 N to 668 N
  spoke 22  right  loosen   4 quarter turns  from 994 N to 595 N
  spoke 12  right  tighten  4 quarter turns  from 994 N to 1272 N
  spoke 31  left   loosen   2 quarter turns  from 826 N to 385 N
  spoke 32  right  tighten  3 quarter turns  from 983 N to 1193 N

Every spoke will then stay between 50 N and 1391 N under all loads.
The rim will be 0.28 mm out of true, and 0.30 mm is allowed.
