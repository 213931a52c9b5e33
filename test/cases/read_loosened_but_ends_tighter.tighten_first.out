32 spokes carry 774 N, tried at 384 angles under 6 loads.
Tensions are in newtons.

spoke  side   rest  low  high  swing  rolling  0                 1600
    1  right   680   48   795    747      362  =========|=...........  nearly slack
    2  left    904  333  1033    700      342  ....========|==.......
    3  right  1360  704  1504    800      374  .........=========|==.
    4  left    510    0   630    630      315  =======|=.............  SLACK
    5  right  1400  768  1515    747      362  ..........=========|=.
    6  left    856  285   985    700      342  ...========|==........
    7  right   760  104   904    800      374  .=========|==.........
    8  left    880  338  1000    662      315  ....========|=........
    9  right  1360  728  1475    747      362  ..........========|==.
   10  left    696  125   825    700      342  .========|==..........
   11  right  1120  464  1264    800      374  ......=========|==....
   12  left    880  338  1000    662      315  ....========|=........
   13  right   952  320  1067    747      362  ....=========|=.......
   14  left   1080  509  1209    700      342  .......=======|==.....
   15  right  1160  504  1304    800      374  ......=========|==....
   16  left    520    0   640    640      315  =======|=.............  SLACK
   17  right  1240  608  1355    747      362  ........=========|=...
   18  left    880  309  1009    700      342  ....========|=........
   19  right  1240  584  1384    800      374  ........=========|==..
   20  left    880  338  1000    662      315  ....========|=........
   21  right   856  224   971    747      362  ...========|==........
   22  left    832  261   961    700      342  ...========|==........
   23  right  1360  704  1504    800      374  .........=========|==.
   24  left    648  106   768    662      315  .=======|==...........
   25  right  1200  568  1315    747      362  .......=========|==...
   26  left    832  261   961    700      342  ...========|==........
   27  right  1040  384  1184    800      374  .....=========|==.....
   28  left    904  362  1024    662      315  ....========|==.......
   29  right  1120  488  1235    747      362  ......=========|=.....
   30  left    744  173   873    700      342  ..========|==.........
   31  right  1280  624  1424    800      374  ........=========|==..
   32  left    976  434  1096    662      315  .....========|==......

Slack when hitting a bump: spokes 4, 16.
The rim is 1.59 mm out of true, and 0.30 mm is allowed.

Turn 5 nipples:
  spoke 1   right  tighten  6 quarter turns  from 680 N to 1245 N
    should now read 0.38
  spoke 7   right  tighten  6 quarter turns  from 760 N to 1258 N
    should now read 0.33 to 0.34
  spoke 16  left   tighten  4 quarter turns  from 520 N to 851 N
    should now read 0.47 to 0.48
  spoke 21  right  tighten  4 quarter turns  from 856 N to 1178 N
    should now read 0.35 to 0.36
  spoke 15  right  loosen   1 quarter turn   from 1160 N to 1213 N
    should now read 0.34 to 0.35

Every spoke will then stay between 289 N and 1459 N under all loads.
The rim will be 0.25 mm out of true, and 0.30 mm is allowed.
