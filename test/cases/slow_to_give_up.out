40 spokes carry 684 N, tried at 360 angles under 6 loads.
Tensions are in newtons.

spoke  side   rest   low  high  swing  rolling  0                 1300
    1  right  1048   641  1221    580      212  ..........=======|===.
    2  left   1116   770  1159    389      192  .............=====|=..
    3  right  1463  1076  1722    646      226  ..................===|  too tight
    4  left   1082   741  1125    384      190  ............======|=..
    5  right  1463  1055  1636    581      212  .................====|  too tight
    6  left   1150   804  1193    389      192  .............======|=.
    7  right  1150   764  1409    645      225  ............=======|==  too tight
    8  left   1150   809  1193    384      190  .............======|=.
    9  right  1463  1056  1636    580      212  .................====|  too tight
   10  left   1048   702  1091    389      192  ...........======|=...
   11  right  1463  1076  1722    646      226  ..................===|  too tight
   12  left   1048   707  1091    384      190  ...........======|=...
   13  right  1415  1014  1588    575      212  .................====|  too tight
   14  left   1022   676  1065    389      192  ...........======|=...
   15  right  1463  1076  1727    651      233  ..................===|  too tight
   16  left    944   603   990    387      194  ..........=====|=.....
   17  right  1218   820  1412    592      232  .............=======|=  too tight
   18  left   1463  1117  1506    389      192  ..................===|  too tight
   19  right  1252   868  1510    642      233  ..............=======|  too tight
   20  left   1463  1047  1544    497      249  .................====|  too tight
   21  right  1218   782  1392    611      233  .............=======|=  too tight
   22  left      0     0    94     94       47  |=....................  SLACK
   23  right  2300  1818  2469    651      272  .....................|  too tight
   24  left   2225  1788  2266    478      237  .....................|  too tight
   25  right     0     0   194    194       39  |===..................  SLACK
   26  left   1775  1338  1816    479      237  .....................|  too tight
   27  right   711   237   901    665      275  ....========|===......
   28  left      0     0   104    104       49  |=....................  SLACK
   29  right  2300  1861  2473    612      234  .....................|  too tight
   30  left   1286   867  1373    506      253  ..............=======|  too tight
   31  right   647   263   941    677      242  ....======|=====......
   32  left    918   577   961    384      190  .........======|=.....
   33  right  2300  1901  2473    572      224  .....................|  too tight
   34  left   1082   736  1129    392      196  ............======|=..
   35  right   617   231   910    679      239  ...=======|=====......
   36  left   1510  1169  1553    384      190  ...................==|  too tight
   37  right   892   490  1065    575      212  ........=======|===...
   38  left    996   650  1039    389      192  ...........=====|=....
   39  right  2300  1914  2571    657      230  .....................|  too tight
   40  left    840   499   883    384      190  ........======|.......

Slack when rolling: spokes 22, 25, 28.
Slack when pedalling: spokes 22, 25, 28.
Slack when braking: spokes 22, 25, 28.
Slack when swaying left: spokes 22, 25, 28.
Slack when swaying right: spokes 22, 25, 28.
Slack when hitting a bump: spokes 22, 25, 28.
The rim is 1.70 mm out of true, and 0.30 mm is allowed.

No list of up to 8 nipples was found to mend this wheel, but it's strong
enough. True it, and bring every spoke to:
  644 N on the left, reading 19.25
  810 N on the right, reading 21.50

Every spoke will then stay between 298 N and 1045 N under all loads.
If the rim won't run true at these tensions, straighten or replace it.
