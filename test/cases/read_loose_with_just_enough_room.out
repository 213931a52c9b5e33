36 spokes carry 1111 N, tried at 360 angles under 6 loads.
Tensions are in newtons.

spoke  side   rest  low  high  swing  rolling  0                 1200
    1  right   522    0   694    694      444  =========|===.........  SLACK
    2  left    454    0   620    620      445  ========|===..........  SLACK
    3  right   522    0   707    707      463  =========|===.........  SLACK
    4  left    472    0   643    643      424  ========|===..........  SLACK
    5  right   522    0   713    713      444  =========|====........  SLACK
    6  left    454    0   622    622      445  ========|===..........  SLACK
    7  right   547    0   718    718      463  ==========|===........  SLACK
    8  left    436    0   606    606      424  =======|====..........  SLACK
    9  right   522    0   694    694      444  =========|===.........  SLACK
   10  left    454    0   620    620      445  ========|===..........  SLACK
   11  right   522    0   705    705      463  =========|===.........  SLACK
   12  left    472    0   636    636      424  ========|===..........  SLACK
   13  right   522    0   709    709      444  =========|====........  SLACK
   14  left    454    0   623    623      445  ========|===..........  SLACK
   15  right   547    0   718    718      463  ==========|===........  SLACK
   16  left    454    0   624    624      424  ========|===..........  SLACK
   17  right   522    0   694    694      444  =========|===.........  SLACK
   18  left    436    0   604    604      445  =======|====..........  SLACK
   19  right   522    0   698    698      463  =========|===.........  SLACK
   20  left    472    0   635    635      424  ========|===..........  SLACK
   21  right   522    0   702    702      444  =========|===.........  SLACK
   22  left    454    0   614    614      445  ========|===..........  SLACK
   23  right   522    0   700    700      463  =========|===.........  SLACK
   24  left    454    0   624    624      424  ========|===..........  SLACK
   25  right   547    0   723    723      444  ==========|===........  SLACK
   26  left    454    0   621    621      445  ========|===..........  SLACK
   27  right   522    0   700    700      463  =========|===.........  SLACK
   28  left    454    0   615    615      424  ========|===..........  SLACK
   29  right   522    0   709    709      444  =========|====........  SLACK
   30  left    472    0   641    641      445  ========|===..........  SLACK
   31  right   522    0   700    700      463  =========|===.........  SLACK
   32  left    454    0   625    625      424  ========|===..........  SLACK
   33  right   522    0   704    704      444  =========|===.........  SLACK
   34  left    436    0   604    604      445  =======|====..........  SLACK
   35  right   522    0   694    694      463  =========|===.........  SLACK
   36  left    454    0   625    625      424  ========|===..........  SLACK

Slack when braking: spokes 2, 6, 10, 14, 18, 22, 26, 34.
Slack when swaying left: spokes 2, 4, 6, 8, 10, 12, 14, 16, 18, 20, 22, 24, 26,
28, 30, 32, 34, 36.
Slack when swaying right: spokes 1, 3, 5, 7, 9, 11, 13, 15, 17, 19, 21, 23, 25,
27, 29, 31, 33, 35.
Slack when hitting a bump: every spoke.
The rim is taken to be true.

No list of up to 8 nipples was found to mend this wheel, but it's strong
enough. True it, and bring every spoke to:
  859 N on the left, reading 22.0
  990 N on the right, reading 23.5

Every spoke will then stay between 99 N and 1156 N under all loads.
If the rim won't run true at these tensions, straighten or replace it.
