36 spokes carry 817 N, tried at 360 angles under 6 loads.
Tensions are in newtons.

spoke  side   rest  low  high  swing  rolling  0                 1300
    1  right   840  264   936    672      328  ....==========|=......
    2  left    840  281   955    674      326  ....==========|==.....
    3  right   892  293  1014    722      341  ....===========|==....
    4  left    944  409  1062    654      310  ......=========|==....
    5  right   840  264   936    672      328  ....==========|=......
    6  left    729  170   845    675      326  ..==========|==.......
    7  right  1048  449  1170    722      341  .......==========|==..
    8  left    632   97   760    664      310  .=========|==.........
    9  right  1252  676  1348    672      328  ...........==========|  too tight
   10  left    803  231   918    687      326  ...==========|==......
   11  right   340    0   462    462      341  =====|==..............  SLACK
   12  left   1252  695  1370    675      310  ...........==========|  too tight
   13  right  1116  540  1212    672      328  .........=========|==.
   14  left    602   43   733    690      326  ==========|==.........  nearly slack
   15  right   944  345  1066    722      341  .....==========|===...
   16  left    729  194   847    654      310  ...=========|==.......
   17  right  1184  608  1280    672      328  ..........==========|=  too tight
   18  left    766  207   881    674      326  ...=========|==.......
   19  right   766  167   888    722      341  ..==========|===......
   20  left   1048  513  1166    654      310  ........=========|==..
   21  right   803  227   899    672      328  ...==========|==......
   22  left    840  281   955    674      326  ....==========|==.....
   23  right   996  397  1118    722      341  ......==========|==...
   24  left    840  305   958    654      310  .....=========|==.....
   25  right   944  368  1040    672      328  ......=========|==....
   26  left    766  207   881    674      326  ...=========|==.......
   27  right   996  397  1118    722      341  ......==========|==...
   28  left    803  268   921    654      310  ....=========|==......
   29  right   944  368  1040    672      328  ......=========|==....
   30  left    766  207   881    674      326  ...=========|==.......
   31  right   996  397  1118    722      341  ......==========|==...
   32  left    840  305   958    654      310  .....=========|==.....
   33  right   892  316   988    672      328  .....==========|=.....
   34  left    766  207   881    674      326  ...=========|==.......
   35  right   944  345  1066    722      341  .....==========|===...
   36  left    892  357  1010    654      310  ......=========|==....

Slack when pedalling: spoke 11.
Slack when swaying right: spoke 11.
Slack when hitting a bump: spoke 11.
The rim is 1.80 mm out of true, and 0.50 mm is allowed.

The order that you asked for isn't safe. Do these in order, from the top.
Turn 2 nipples:
  spoke 17  right  loosen   3 quarter turns  from 1184 N to 969 N
    should now read 22.0 to 22.5
  spoke 11  right  tighten  8 quarter turns  from 340 N to 1100 N
    should now read 24.5

Every spoke will then stay between 161 N and 1230 N under all loads.
The rim will be 0.38 mm out of true, and 0.50 mm is allowed.
