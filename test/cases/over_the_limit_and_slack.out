40 spokes carry 517 N, tried at 360 angles under 6 loads.
Tensions are in newtons.

spoke  side   rest   low  high  swing  rolling  0                 1400
    1  right  1131   794  1253    459      184  ............=====|==..
    2  left    361    90   486    396      155  .====|==..............
    3  right  1051   711  1215    504      185  ...........=====|===..
    4  left    724   458   898    440      158  .......====|===.......
    5  right  1195   858  1317    459      182  .............=====|==.
    6  left    776   507   901    393      160  .......=====|==.......
    7  right  1213   858  1376    518      183  .............======|==
    8  left    677   387   843    456      158  ......====|===........
    9  right   112     0   234    234      126  =|==..................  SLACK
   10  left    734   426   859    432      161  ......=====|==........
   11  right  1074   719  1236    516      183  ...........=====|===..
   12  left    719   453   927    475      162  .......====|===.......
   13  right  1062   725  1184    459      183  ...........=====|==...
   14  left    740   471   865    394      157  .......====|==........
   15  right  1177   837  1357    519      187  .............=====|===
   16  left    668   402   839    437      155  ......====|===........
   17  right  1168   831  1290    459      183  .............=====|==.
   18  left    737   465   862    397      155  .......====|==........
   19  right  1058   718  1242    524      189  ...........=====|===..
   20  left    694   428   861    434      155  ......====|===........
   21  right  1417  1080  1539    459      183  ................=====|  too tight
   22  left    747   475   872    396      155  .......====|==........
   23  right  1070   730  1241    510      185  ...........=====|===..
   24  left    730   464   898    434      155  .......====|===.......
   25  right  1167   830  1289    459      183  .............=====|==.
   26  left    749   478   874    396      155  .......====|==........
   27  right  1196   856  1361    505      183  .............=====|===
   28  left    719   453   887    435      155  .......====|==........
   29  right   414    77   536    459      183  .=====|==.............
   30  left    758   487   883    396      155  .......====|==........
   31  right  1091   751  1256    504      183  ...........======|==..
   32  left    670   404   838    434      155  ......====|===........
   33  right  1155   818  1277    459      183  ............======|==.
   34  left    664   393   789    396      155  ......====|==.........
   35  right  1229   889  1394    504      184  .............======|==
   36  left    705   439   872    434      155  ......=====|==........
   37  right  1092   755  1214    459      183  ...........======|==..
   38  left    717   446   842    396      155  .......====|==........
   39  right  1084   744  1249    504      187  ...........======|==..
   40  left    761   495   928    433      155  .......====|===.......

Slack when rolling: spoke 9.
Slack when braking: spoke 9.
Slack when swaying right: spoke 9.
Slack when hitting a bump: spoke 9.
The rim is 0.34 mm out of true, and 0.30 mm is allowed.

Turn 4 nipples:
  spoke 11  right  loosen   3 quarter turns  from 1074 N to 571 N
  spoke 10  left   loosen   2 quarter turns  from 734 N to 434 N
  spoke 19  right  tighten  1 quarter turn   from 1058 N to 1209 N
  spoke 31  right  loosen   1 quarter turn   from 1091 N to 886 N

Every spoke will then stay between 78 N and 1390 N under all loads.
The rim will be 0.27 mm out of true, and 0.30 mm is allowed.
