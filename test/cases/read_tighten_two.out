36 spokes carry 768 N, tried at 360 angles under 6 loads.
Tensions are in newtons.

spoke  side   rest  low  high  swing  rolling  0                 1400
    1  right   996  455  1086    631      308  .......========|==....
    2  left    892  367  1000    633      306  .....=========|=......
    3  right   892  328  1007    678      321  .....=========|=......
    4  left    803  300   914    614      291  ....========|==.......
    5  right   996  455  1086    631      308  .......========|==....
    6  left    892  367  1000    633      306  .....=========|=......
    7  right   944  380  1059    678      321  .....=========|==.....
    8  left    729  226   840    614      291  ...========|==........
    9  right  1048  507  1138    631      308  .......=========|=....
   10  left    840  315   948    633      306  ....=========|=.......
   11  right   944  380  1059    678      321  .....=========|==.....
   12  left    766  263   877    614      291  ....========|=........
   13  right  1048  507  1138    631      308  .......=========|=....
   14  left    892  367  1000    633      306  .....=========|=......
   15  right   944  380  1059    678      321  .....=========|==.....
   16  left    892  389  1003    614      291  ......========|=......
   17  right   840  299   930    631      308  ....=========|=.......
   18  left    892  367  1000    633      306  .....=========|=......
   19  right  1116  552  1231    678      321  ........=========|==..
   20  left    996  493  1107    614      291  .......========|==....
   21  right  1048  494  1138    644      308  .......=========|=....
   22  left    316    0   424    424      306  ====|==...............  SLACK
   23  right   944  372  1059    687      321  .....=========|==.....
   24  left   1320  817  1431    614      291  ............========|=  too tight
   25  right   840  299   948    649      308  ....=========|=.......
   26  left    729  204   837    633      306  ...========|==........
   27  right   944  380  1059    678      321  .....=========|==.....
   28  left    692  189   803    614      291  ..========|==.........
   29  right  1048  507  1138    631      308  .......=========|=....
   30  left    840  315   948    633      306  ....=========|=.......
   31  right   944  380  1059    678      321  .....=========|==.....
   32  left    766  263   877    614      291  ....========|=........
   33  right   996  455  1086    631      308  .......========|==....
   34  left    892  367  1000    633      306  .....=========|=......
   35  right   892  328  1007    678      321  .....=========|=......
   36  left    803  300   914    614      291  ....========|==.......

Slack when braking: spoke 22.
Slack when swaying left: spoke 22.
Slack when hitting a bump: spoke 22.
The rim is 1.20 mm out of true, and 0.50 mm is allowed.

Turn 2 nipples:
  spoke 22  left  tighten  4 quarter turns  from 316 N to 682 N
    should now read 20.0 to 20.5
  spoke 18  left  tighten  3 quarter turns  from 892 N to 1152 N
    should now read 24.5 to 25.0

Every spoke will then stay between 149 N and 1371 N under all loads.
The rim will be 0.45 mm out of true, and 0.50 mm is allowed.
