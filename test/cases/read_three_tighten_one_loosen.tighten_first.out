36 spokes carry 922 N, tried at 360 angles under 6 loads.
Tensions are in newtons.

spoke  side   rest  low  high  swing  rolling  0                 1600
    1  left   1048  420  1164    744      352  .....=========|==.....
    2  right  1048  374  1221    847      376  .....=========|==.....
    3  left    996  350  1151    801      366  ....=========|==......
    4  right   996  332  1220    888      370  ....=========|===.....
    5  left    996  368  1112    744      352  .....========|==......
    6  right  1048  374  1221    847      376  .....=========|==.....
    7  left    944  298  1099    801      366  ....========|===......
    8  right  1605  941  1829    888      370  ............=========|  too tight
    9  left    662   34   778    744      352  =========|=...........  nearly slack
   10  right   572    0   745    745      376  =======|===...........  SLACK
   11  left   1252  606  1407    801      366  ........=========|==..
   12  right  1320  656  1544    888      370  .........=========|===
   13  left    729  101   845    744      352  .=========|=..........
   14  right  1252  578  1425    847      376  .......==========|==..
   15  left    840  194   995    801      366  ..=========|==........
   16  right  1048  384  1272    888      370  .....=========|===....
   17  left    996  368  1112    744      351  .....========|==......
   18  right   944  270  1117    847      376  ...=========|===......
   19  left   1415  769  1570    801      366  ..........=========|==  too tight
   20  right  1048  353  1272    919      370  ....==========|===....
   21  left    292    0   408    408      329  ====|=................  SLACK
   22  right  1415  703  1588    885      376  .........==========|==  too tight
   23  left   1184  538  1339    801      366  .......=========|==...
   24  right   892  228  1142    914      370  ...=========|===......
   25  left    803  175   984    810      352  ..=========|==........
   26  right  1415  741  1588    847      376  ..........=========|==  too tight
   27  left   1116  435  1271    836      366  .....==========|==....
   28  right   355    0   579    579      370  ====|===..............  SLACK
   29  left   1116  459  1232    773      352  ......=========|=.....
   30  right  1605  931  1778    847      376  ............=========|  too tight
   31  left    662   16   830    814      366  =========|==..........  nearly slack
   32  right  1184  520  1408    888      370  .......=========|===..
   33  left    892  264  1008    744      352  ...=========|=........
   34  right  1184  510  1357    847      376  .......=========|==...
   35  left    944  298  1099    801      366  ....========|===......
   36  right   996  332  1220    888      370  ....=========|===.....

Slack when rolling: spoke 21.
Slack when pedalling: spoke 28.
Slack when braking: spoke 21.
Slack when swaying left: spoke 21.
Slack when swaying right: spoke 28.
Slack when hitting a bump: spokes 10, 21, 28.
The rim is 0.97 mm out of true, and 0.50 mm is allowed.

Turn 4 nipples:
  spoke 10  right  tighten  3 quarter turns  from 572 N to 1163 N
    should now read 23.5
  spoke 21  left   tighten  4 quarter turns  from 292 N to 893 N
    should now read 22.5
  spoke 28  right  tighten  5 quarter turns  from 355 N to 1161 N
    should now read 24.5 to 25.0
  spoke 8   right  loosen   2 quarter turns  from 1605 N to 1162 N
    should now read 24.5 to 25.0

Every spoke will then stay between 55 N and 1569 N under all loads.
The rim will be 0.25 mm out of true, and 0.50 mm is allowed.
