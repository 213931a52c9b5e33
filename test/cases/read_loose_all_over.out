36 spokes carry 1317 N, tried at 360 angles under 6 loads.
Tensions are in newtons.

spoke  side   rest  low  high  swing  rolling  0                 1400
    1  right   522    0   805    805      526  ========|====.........  SLACK
    2  left    454    0   719    719      528  =======|====..........  SLACK
    3  right   522    0   810    810      549  ========|====.........  SLACK
    4  left    472    0   753    753      502  =======|====..........  SLACK
    5  right   522    0   824    824      526  ========|====.........  SLACK
    6  left    454    0   725    725      528  =======|====..........  SLACK
    7  right   547    0   822    822      549  ========|====.........  SLACK
    8  left    436    0   716    716      502  ======|=====..........  SLACK
    9  right   522    0   805    805      526  ========|====.........  SLACK
   10  left    454    0   719    719      528  =======|====..........  SLACK
   11  right   522    0   809    809      549  ========|====.........  SLACK
   12  left    472    0   746    746      502  =======|====..........  SLACK
   13  right   522    0   820    820      526  ========|====.........  SLACK
   14  left    454    0   729    729      528  =======|====..........  SLACK
   15  right   547    0   822    822      549  ========|====.........  SLACK
   16  left    454    0   734    734      502  =======|====..........  SLACK
   17  right   522    0   805    805      526  ========|====.........  SLACK
   18  left    436    0   710    710      511  ======|=====..........  SLACK
   19  right   522    0   802    802      549  ========|====.........  SLACK
   20  left    472    0   745    745      502  =======|====..........  SLACK
   21  right   522    0   813    813      526  ========|====.........  SLACK
   22  left    454    0   718    718      528  =======|====..........  SLACK
   23  right   522    0   803    803      549  ========|====.........  SLACK
   24  left    454    0   734    734      502  =======|====..........  SLACK
   25  right   547    0   834    834      526  ========|=====........  SLACK
   26  left    454    0   727    727      528  =======|====..........  SLACK
   27  right   522    0   804    804      549  ========|====.........  SLACK
   28  left    454    0   722    722      502  =======|====..........  SLACK
   29  right   522    0   820    820      526  ========|====.........  SLACK
   30  left    472    0   747    747      528  =======|====..........  SLACK
   31  right   522    0   804    804      549  ========|====.........  SLACK
   32  left    454    0   735    735      502  =======|====..........  SLACK
   33  right   522    0   815    815      526  ========|====.........  SLACK
   34  left    436    0   710    710      511  ======|=====..........  SLACK
   35  right   522    0   797    797      549  ========|====.........  SLACK
   36  left    454    0   735    735      502  =======|====..........  SLACK

Slack when rolling: spokes 18, 34.
Slack when pedalling: spokes 3, 4, 7, 8, 11, 12, 15, 16, 19, 20, 23, 24, 27,
28, 31, 32, 35, 36.
Slack when braking: spokes 1, 2, 5, 6, 9, 10, 13, 14, 17, 18, 21, 22, 25, 26,
29, 30, 33, 34.
Slack when swaying left: spokes 2, 4, 6, 8, 10, 12, 14, 16, 18, 20, 22, 24, 26,
28, 30, 32, 34, 36.
Slack when swaying right: spokes 1, 3, 5, 7, 9, 11, 13, 15, 17, 19, 21, 23, 25,
27, 29, 31, 33, 35.
Slack when hitting a bump: every spoke.
The rim is taken to be true.

No list of up to 8 nipples was found to mend this wheel, but it's strong
enough. True it, and bring every spoke to:
  998 N on the left, reading 23.5
  1150 N on the right, reading 24.5

Every spoke will then stay between 99 N and 1347 N under all loads.
If the rim won't run true at these tensions, straighten or replace it.
