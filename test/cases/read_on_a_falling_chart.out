36 spokes carry 817 N, tried at 360 angles under 6 loads.
Tensions are in newtons.

spoke  side   rest  low  high  swing  rolling  0                 1200
    1  right   880  305   978    674      328  .....===========|=....
    2  left    680  121   794    674      333  ..==========|==.......
    3  right   952  353  1074    721      341  ......===========|==..
    4  left    832  296   950    654      310  .....==========|==....
    5  right   856  281   956    675      336  .....==========|==....
    6  left    728  169   842    674      326  ...==========|==......
    7  right   952  353  1074    721      341  ......===========|==..
    8  left    856  320   974    654      310  .....==========|==....
    9  right   744  169   900    731      366  ...==========|===.....
   10  left    784  225   898    674      326  ....==========|==.....
   11  right   856  257   978    721      344  ....===========|==....
   12  left    928  392  1046    654      310  .......==========|==..
   13  right   744  169   894    726      363  ...==========|===.....
   14  left    616   57   801    744      372  .==========|===.......  nearly slack
   15  right  1040  441  1162    721      341  ........===========|==
   16  left    570   34   786    752      369  ==========|====.......  nearly slack
   17  right  1280  648  1367    719      352  ...........==========|  too tight
   18  left    928  315  1026    711      352  .....============|=...
   19  right     0    0   122    122       41  |==...................  SLACK
   20  left   1080  443  1198    755      361  ........===========|==  too tight
   21  right  1360  705  1450    746      368  ............=========|  too tight
   22  left    500    0   743    743      399  =========|====........  SLACK
   23  right  1040  441  1144    704      329  ........===========|=.
   24  left    760  224   889    664      324  ....=========|===.....
   25  right   856  281   954    674      333  .....==========|==....
   26  left    832  273   946    674      326  ....===========|==....
   27  right   856  257   978    721      355  ....===========|==....
   28  left    904  368  1022    654      310  ......==========|==...
   29  right   784  209   900    691      346  ...===========|==.....
   30  left    808  249   922    674      326  ....==========|==.....
   31  right   928  329  1050    721      341  ......===========|==..
   32  left    832  296   950    654      310  .....==========|==....
   33  right   856  281   955    674      328  .....==========|==....
   34  left    696  137   810    674      326  ..==========|==.......
   35  right   952  353  1074    721      341  ......===========|==..
   36  left    808  272   926    654      310  ....==========|==.....

Slack when rolling: spoke 19.
Slack when pedalling: spoke 19.
Slack when braking: spoke 19.
Slack when swaying left: spoke 19.
Slack when swaying right: spoke 19.
Slack when hitting a bump: spokes 19, 22.
The rim is 2.10 mm out of true, and 0.50 mm is allowed.

First tighten each spoke that measured 0 N until it only just pulls.
Turn 1 nipple:
  spoke 19  right  tighten  9 quarter turns  from 0 N to 901 N
    should now read 0.44

Every spoke will then stay between 227 N and 1116 N under all loads.
The rim will be 0.42 mm out of true, and 0.50 mm is allowed.
