24 spokes carry 508 N, tried at 360 angles under 6 loads.
Tensions are in newtons.

spoke  side   rest  low  high  swing  rolling  0                 1200
    1  right   600  136   718    581      276  ..=========|==........
    2  left    504   51   606    555      272  =========|==..........
    3  right   917  439  1065    626      281  ........========|===..
    4  left    349    0   452    452      256  ======|==.............  SLACK
    5  right   434    0   576    576      276  =======|===...........  SLACK
    6  left    852  399   954    555      272  .......========|==....
    7  right   733  255   881    626      281  ....=========|===.....
    8  left    245    0   348    348      256  ====|==...............  SLACK
    9  right   819  355   937    582      276  ......=========|==....
   10  left    610  157   712    555      272  ..=========|==........
   11  right   526   48   679    630      281  =========|===.........  nearly slack
   12  left    586  155   689    533      256  ..========|==.........
   13  right   800  336   918    581      276  ......========|==.....
   14  left    461    8   563    555      272  ========|==...........  nearly slack
   15  right   705  227   853    626      281  ....========|===......
   16  left    559  128   662    533      256  ..========|==.........
   17  right   618  154   736    581      276  ..=========|==........
   18  left    560  107   662    555      272  .=========|==.........
   19  right   728  250   876    626      281  ....=========|===.....
   20  left    555  124   658    533      256  ..========|==.........
   21  right   715  251   833    581      276  ....=========|==......
   22  left    439    0   541    541      272  ========|=............  SLACK
   23  right   682  204   830    626      281  ...=========|===......
   24  left    630  199   733    533      256  ...========|==........

Slack when pedalling: spoke 8.
Slack when swaying left: spokes 4, 8.
Slack when hitting a bump: spokes 4, 5, 8, 22.
The rim is 2.58 mm out of true, and 0.50 mm is allowed.

Turn 4 nipples:
  spoke 4   left   tighten  7 quarter turns  from 349 N to 753 N
  spoke 8   left   tighten  5 quarter turns  from 245 N to 667 N
  spoke 11  right  tighten  5 quarter turns  from 526 N to 883 N
  spoke 24  left   loosen   4 quarter turns  from 630 N to 488 N

Every spoke will then stay between 59 N and 1074 N under all loads.
The rim will be 0.41 mm out of true, and 0.50 mm is allowed.
