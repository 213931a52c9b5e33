36 spokes carry 817 N, tried at 360 angles under 6 loads.
Tensions are in newtons.

spoke  side   rest  low  high  swing  rolling  0                 1400
    1  right   460    0   755    755      435  =======|====..........  SLACK
    2  left      0    0   110    110       37  |=....................  SLACK
    3  right   430    0   547    547      455  ======|==.............  SLACK
    4  left     10    0   111    111       49  |=....................  SLACK
    5  right   450    0   648    648      386  =======|===...........  SLACK
    6  left    300    0   412    412      347  ====|==...............  SLACK
    7  right   480    0   853    853      469  =======|======........  SLACK
    8  left    370    0   496    496      311  =====|==..............  SLACK
    9  right   440    0   652    652      341  ======|====...........  SLACK
   10  left    400    0   512    512      328  ======|==.............  SLACK
   11  right   350    0   512    512      340  =====|===.............  SLACK
   12  left    420    0   574    574      345  ======|===............  SLACK
   13  right   420    0   532    532      326  ======|==.............  SLACK
   14  left    380    0   524    524      328  =====|===.............  SLACK
   15  right   470    0   597    597      343  =======|==............  SLACK
   16  left    390    0   527    527      321  ======|==.............  SLACK
   17  right   440    0   556    556      326  ======|==.............  SLACK
   18  left    370    0   482    482      328  =====|==..............  SLACK
   19  right   260    0   388    388      316  ====|==...............  SLACK
   20  left    410    0   532    532      312  ======|==.............  SLACK
   21  right   430    0   575    575      331  ======|===............  SLACK
   22  left    390    0   534    534      328  ======|==.............  SLACK
   23  right   450    0   576    576      349  =======|==............  SLACK
   24  left    380    0   514    514      312  =====|===.............  SLACK
   25  right   470    0   614    614      330  =======|==............  SLACK
   26  left    400    0   550    550      328  ======|==.............  SLACK
   27  right   440    0   564    564      340  ======|==.............  SLACK
   28  left    280    0   403    403      321  ====|==...............  SLACK
   29  right   430    0   554    554      326  ======|==.............  SLACK
   30  left    410    0   603    603      346  ======|===............  SLACK
   31  right   460    0   592    592      340  =======|==............  SLACK
   32  left    390    0   511    511      312  ======|==.............  SLACK
   33  right   450    0   668    668      359  =======|===...........  SLACK
   34  left    370    0   537    537      323  =====|===.............  SLACK
   35  right   440    0   738    738      440  ======|=====..........  SLACK
   36  left    400    0   505    505      342  ======|=..............  SLACK

Slack when rolling: spokes 2, 4, 6, 19.
Slack when pedalling: spokes 2, 3, 4, 19, 28.
Slack when braking: spokes 2, 4, 6.
Slack when swaying left: spokes 2, 4, 6, 8, 10, 14, 16, 18, 22, 24, 26, 28, 30,
32, 34, 36.
Slack when swaying right: spokes 2, 3, 4, 11, 13, 19.
Slack when hitting a bump: every spoke.
The rim is taken to be true.

No list of up to 8 nipples was found to mend this wheel, but it's strong
enough. True it, and bring every spoke to:
  877 N on the left
  1010 N on the right

Every spoke will then stay between 319 N and 1132 N under all loads.
If the rim won't run true at these tensions, straighten or replace it.
