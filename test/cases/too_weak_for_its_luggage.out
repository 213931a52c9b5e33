24 spokes carry 1261 N, tried at 360 angles under 6 loads.
Tensions are in newtons.

spoke  side   rest  low  high  swing  rolling  0                 1400
    1  right  1080   34  1320   1286      621  ================|====.  nearly slack
    2  left    810    0  1057   1057      583  ============|====.....  SLACK
    3  right  1060    0  1371   1371      651  ================|=====  SLACK
    4  left    830    0  1101   1101      536  =============|====....  SLACK
    5  right  1100   54  1340   1286      621  =================|====
    6  left    800    0  1047   1047      583  ============|====.....  SLACK
    7  right  1070    0  1381   1381      651  ================|=====  SLACK
    8  left    820    0  1091   1091      536  ============|=====....  SLACK
    9  right  1090   44  1330   1286      621  =================|===.  nearly slack
   10  left    810    0  1057   1057      583  ============|====.....  SLACK
   11  right  1050    0  1361   1361      651  ================|=====  SLACK
   12  left    830    0  1101   1101      536  =============|====....  SLACK
   13  right  1080   34  1320   1286      621  ================|====.  nearly slack
   14  left    800    0  1047   1047      583  ============|====.....  SLACK
   15  right  1100    2  1411   1408      651  =================|====  nearly slack, too tight
   16  left    820    0  1091   1091      536  ============|=====....  SLACK
   17  right  1070   24  1310   1286      621  ================|====.  nearly slack
   18  left    810    0  1057   1057      583  ============|====.....  SLACK
   19  right  1060    0  1371   1371      651  ================|=====  SLACK
   20  left    830    0  1101   1101      536  =============|====....  SLACK
   21  right  1090   44  1330   1286      621  =================|===.  nearly slack
   22  left    800    0  1047   1047      583  ============|====.....  SLACK
   23  right  1080    0  1391   1391      651  ================|=====  SLACK
   24  left    820    0  1091   1091      536  ============|=====....  SLACK

Slack when hitting a bump: spokes 2, 3, 4, 6, 7, 8, 10, 11, 12, 14, 16, 18, 19,
20, 22, 23, 24.
The rim is taken to be true.

A stronger wheel is needed. Even if it's true and evenly tensioned, this one
can't keep its spokes between 50 N and 1400 N under this load. Try a stiffer
rim, more spokes or less luggage.
