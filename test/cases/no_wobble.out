36 spokes carry 817 N, tried at 360 angles under 6 loads.
Tensions are in newtons.

spoke  side   rest  low  high  swing  rolling  0                 1400
    1  right  1040  464  1136    672      328  .......=========|=....
    2  left    860  301   975    674      326  ....=========|==......
    3  right   920  320  1042    722      341  .....=========|==.....
    4  left    880  345   998    653      310  .....========|==......
    5  right   900  324  1011    687      328  .....=========|=......
    6  left   1060  501  1175    674      326  .......=========|==...
    7  right  1270  670  1392    722      341  ..........=========|==
    8  left    380    0   498    498      310  =====|==..............  SLACK
    9  right   820  241   916    675      328  ...=========|==.......
   10  left   1240  681  1355    674      326  ..........=========|==
   11  right  1000  400  1122    722      341  ......=========|==....
   12  left    780  245   898    653      310  ...=========|==.......
   13  right  1070  494  1166    672      328  .......=========|==...
   14  left    820  261   935    674      326  ....========|==.......
   15  right  1060  460  1182    722      341  .......=========|==...
   16  left    790  255   908    653      310  ....========|==.......
   17  right  1030  454  1126    672      328  .......=========|=....
   18  left    930  371  1045    674      326  .....=========|==.....
   19  right   840  240   971    730      341  ...==========|==......
   20  left   1160  625  1278    653      310  .........=========|==.
   21  right  1180  582  1276    694      328  .........=========|==.
   22  left    300    0   415    415      326  ====|==...............  SLACK
   23  right  1100  488  1222    734      341  .......==========|==..
   24  left   1090  555  1208    653      310  ........=========|=...
   25  right   910  334  1036    701      328  .....=========|==.....
   26  left    990  431  1105    674      326  ......=========|==....
   27  right   870  270   992    722      341  ....=========|==......
   28  left    860  325   978    653      310  .....========|==......
   29  right   920  344  1016    672      328  .....=========|=......
   30  left    790  231   905    674      326  ...=========|==.......
   31  right  1320  720  1442    722      341  ...........=========|=  too tight
   32  left    700  165   818    653      310  ..=========|=.........
   33  right   910  334  1006    672      328  .....=========|=......
   34  left    900  341  1015    674      326  .....=========|=......
   35  right   950  350  1072    722      341  .....=========|==.....
   36  left    840  305   958    653      310  ....=========|==......

Slack when braking: spoke 22.
Slack when swaying left: spokes 8, 22.
Slack when hitting a bump: spokes 8, 22.
The rim is taken to be true.

No wobble was entered. Measure it first, or the rim may end out of true.
Turn 3 nipples:
  spoke 8   left   tighten  3 quarter turns  from 380 N to 703 N
  spoke 22  left   tighten  3 quarter turns  from 300 N to 609 N
  spoke 31  right  loosen   1 quarter turn   from 1320 N to 1228 N

Every spoke will then stay between 51 N and 1358 N under all loads.
