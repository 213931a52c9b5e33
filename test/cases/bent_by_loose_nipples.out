28 spokes carry 558 N, tried at 364 angles under 6 loads.
Tensions are in newtons.

spoke  side   rest   low  high  swing  rolling  0                 1600
    1  left    929   495  1028    533      253  ......======|==.......
    2  right   784   247   879    632      306  ...=======|==.........
    3  left    502    47   621    574      271  ======|==.............  nearly slack
    4  right  1538  1022  1653    632      296  ..............=======|  too tight
    5  left    762   328   861    533      253  ....======|=..........
    6  right   529     0   662    662      306  =======|==............  SLACK
    7  left   1039   584  1158    574      271  ........======|=......
    8  right  1187   671  1302    632      296  .........=======|=....
    9  left    282     0   381    381      253  ===|==................  SLACK
   10  right  1178   641  1273    632      306  ........========|=....
   11  left    928   473  1047    574      271  ......======|==.......
   12  right   616   100   736    636      296  .=======|==...........
   13  left    916   482  1015    533      253  ......======|=........
   14  right  1128   591  1223    632      306  ........=======|=.....
   15  left    538    83   657    574      271  .======|==............
   16  right  1007   491  1122    632      296  ......=======|==......
   17  left    742   308   841    533      253  ....======|=..........
   18  right  1197   660  1292    632      306  .........=======|=....
   19  left    574   119   693    574      271  .======|==............
   20  right   952   436  1067    632      296  .....========|=.......
   21  left    861   427   960    533      253  .....======|==........
   22  right  1034   497  1129    632      306  ......========|=......
   23  left    774   319   893    574      271  ....======|==.........
   24  right   870   354   985    632      296  ....=======|==........
   25  left    850   416   949    533      253  .....======|==........
   26  right  1088   551  1183    632      306  .......=======|==.....
   27  left    594   139   713    574      271  .=======|=............
   28  right  1161   645  1276    632      296  ........=======|==....

Slack when swaying left: spoke 9.
Slack when hitting a bump: spokes 6, 9.
The rim is 2.23 mm out of true, and 0.50 mm is allowed.

Turn 3 nipples:
  spoke 2  right  tighten  6 quarter turns  from 784 N to 1208 N
  spoke 6  right  tighten  6 quarter turns  from 529 N to 1204 N
  spoke 9  left   tighten  6 quarter turns  from 282 N to 865 N

Every spoke will then stay between 334 N and 1337 N under all loads.
The rim will be 0.30 mm out of true, and 0.50 mm is allowed.
