36 spokes carry 1346 N, tried at 360 angles under 6 loads.
Tensions are in newtons.

spoke  side   rest  low  high  swing  rolling  0                 1400
    1  right   522    0   820    820      538  ========|====.........  SLACK
    2  left    454    0   734    734      531  =======|====..........  SLACK
    3  right   522    0   825    825      561  ========|====.........  SLACK
    4  left    472    0   769    769      513  =======|=====.........  SLACK
    5  right   522    0   840    840      538  ========|=====........  SLACK
    6  left    454    0   740    740      531  =======|====..........  SLACK
    7  right   547    0   837    837      561  ========|=====........  SLACK
    8  left    436    0   732    732      506  ======|=====..........  SLACK
    9  right   522    0   820    820      538  ========|====.........  SLACK
   10  left    454    0   734    734      531  =======|====..........  SLACK
   11  right   522    0   824    824      561  ========|====.........  SLACK
   12  left    472    0   761    761      513  =======|====..........  SLACK
   13  right   522    0   836    836      538  ========|=====........  SLACK
   14  left    454    0   741    741      530  =======|====..........  SLACK
   15  right   547    0   837    837      561  ========|=====........  SLACK
   16  left    454    0   750    750      513  =======|====..........  SLACK
   17  right   522    0   820    820      538  ========|====.........  SLACK
   18  left    436    0   725    725      513  ======|=====..........  SLACK
   19  right   522    0   817    817      561  ========|====.........  SLACK
   20  left    472    0   756    756      513  =======|====..........  SLACK
   21  right   522    0   828    828      538  ========|=====........  SLACK
   22  left    454    0   733    733      531  =======|====..........  SLACK
   23  right   522    0   818    818      561  ========|====.........  SLACK
   24  left    454    0   750    750      513  =======|====..........  SLACK
   25  right   547    0   849    849      538  ========|=====........  SLACK
   26  left    454    0   742    742      531  =======|====..........  SLACK
   27  right   522    0   819    819      561  ========|====.........  SLACK
   28  left    454    0   738    738      513  =======|====..........  SLACK
   29  right   522    0   835    835      538  ========|=====........  SLACK
   30  left    472    0   759    759      539  =======|====..........  SLACK
   31  right   522    0   819    819      561  ========|====.........  SLACK
   32  left    454    0   751    751      513  =======|====..........  SLACK
   33  right   522    0   829    829      538  ========|=====........  SLACK
   34  left    436    0   722    722      513  ======|=====..........  SLACK
   35  right   522    0   812    812      561  ========|====.........  SLACK
   36  left    454    0   746    746      513  =======|====..........  SLACK

Slack when rolling: spokes 2, 6, 8, 10, 14, 18, 22, 26, 34.
Slack when pedalling: spokes 3, 4, 7, 8, 11, 12, 15, 16, 19, 20, 23, 24, 27,
28, 31, 32, 35, 36.
Slack when braking: spokes 1, 2, 5, 6, 9, 10, 13, 14, 17, 18, 21, 22, 25, 26,
29, 30, 33, 34.
Slack when swaying left: spokes 2, 4, 6, 8, 10, 12, 14, 16, 18, 20, 22, 24, 26,
28, 30, 32, 34, 36.
Slack when swaying right: spokes 1, 3, 5, 7, 9, 11, 13, 15, 17, 19, 21, 23, 25,
27, 29, 31, 33, 35.
Slack when hitting a bump: every spoke.
The rim is taken to be true.

No list of up to 8 nipples was found to mend this wheel, but it's strong
enough. True it, and bring every spoke to:
  1007 N on the left, reading 23.5
  1160 N on the right, reading 25.0
This gauge is too coarse to set these safely, so use a finer one.

Every spoke will then stay between 88 N and 1361 N under all loads.
If the rim won't run true at these tensions, straighten or replace it.
