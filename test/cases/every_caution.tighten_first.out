36 spokes carry 817 N, tried at 360 angles under 6 loads.
Tensions are in newtons.

spoke  side   rest  low  high  swing  rolling  0                 1300
    1  right  1060  484  1160    676      336  ........=========|==..
    2  left    900  342  1016    674      326  .....==========|==....
    3  right  1030  430  1152    722      341  .......==========|==..
    4  left    930  395  1048    653      310  ......=========|==....
    5  right  1050  474  1214    740      370  ........=========|===.
    6  left    910  352  1026    674      326  .....==========|==....
    7  right  1080  480  1202    722      349  ........==========|==.
    8  left    890  355  1008    653      310  ......=========|==....
    9  right  1040  464  1201    737      368  .......==========|===.
   10  left    920  362  1101    740      370  ......=========|===...
   11  right  1050  450  1172    722      341  .......==========|==..
   12  left    940  405  1163    758      371  ......=========|====..
   13  right  1020  383  1108    725      354  ......===========|=...
   14  left    900  295   999    704      348  ....===========|=.....
   15  right     0    0   122    122       41  |==...................  SLACK
   16  left    910  280  1028    748      357  ....===========|==....
   17  right  1040  379  1131    752      371  ......===========|==..
   18  left    890  332  1141    809      401  .....==========|====..
   19  right  1060  460  1165    705      330  .......==========|==..
   20  left    930  395  1057    662      321  ......=========|==....
   21  right  1030  454  1130    677      338  .......==========|==..
   22  left    910  352  1026    674      326  .....==========|==....
   23  right  1050  450  1176    726      360  .......==========|==..
   24  left   1280  745  1398    653      310  ............=========|  too tight
   25  right  1070  494  1193    699      350  ........==========|==.
   26  left    920  362  1036    674      326  ......=========|==....
   27  right  1040  440  1162    722      341  .......==========|==..
   28  left    900  365  1018    653      310  ......=========|==....
   29  right  1030  454  1129    675      328  .......==========|==..
   30  left    930  372  1046    674      327  ......=========|==....
   31  right  1060  460  1182    722      341  .......==========|===.
   32  left    910  375  1028    653      310  ......=========|==....
   33  right  1050  474  1148    675      328  ........=========|==..
   34  left    890  332  1006    674      334  .....==========|==....
   35  right  1040  440  1162    722      341  .......==========|==..
   36  left    920  385  1038    653      310  ......=========|==....

Slack when rolling: spoke 15.
Slack when pedalling: spoke 15.
Slack when braking: spoke 15.
Slack when swaying left: spoke 15.
Slack when swaying right: spoke 15.
Slack when hitting a bump: spoke 15.
The rim is taken to be true.

No wobble was entered. Measure it first, or the rim may end out of true.
First tighten each spoke that measured 0 N until it only just pulls.
The order that you asked for isn't safe. Do these in order, from the top.
Turn 3 nipples:
  spoke 15  right  tighten  7 quarter turns  from 0 N to 675 N
  spoke 14  left   tighten  3 quarter turns  from 900 N to 1083 N
  spoke 24  left   loosen   2 quarter turns  from 1280 N to 1067 N

Every spoke will then stay between 75 N and 1298 N under all loads.
