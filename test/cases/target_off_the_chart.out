24 spokes carry 491 N, tried at 360 angles under 6 loads.
Tensions are in newtons.

spoke  side   rest  low  high  swing  rolling  0                 1400
    1  right   766  275  1062    787      393  ....========|====.....
    2  left      0    0   160    160       77  |==...................  SLACK
    3  right   766  283  1051    767      384  ....========|====.....
    4  left      0    0   141    141       66  |==...................  SLACK
    5  right   766  275  1062    787      393  ....========|====.....
    6  left      0    0   160    160       77  |==...................  SLACK
    7  right   766  283  1051    767      384  ....========|====.....
    8  left      0    0   141    141       66  |==...................  SLACK
    9  right   766  275  1062    787      393  ....========|====.....
   10  left      0    0   160    160       77  |==...................  SLACK
   11  right   766  283  1051    767      384  ....========|====.....
   12  left      0    0   141    141       66  |==...................  SLACK
   13  right   766  275  1062    787      393  ....========|====.....
   14  left      0    0   160    160       77  |==...................  SLACK
   15  right   766  283  1051    767      384  ....========|====.....
   16  left      0    0   141    141       66  |==...................  SLACK
   17  right   766  275  1062    787      393  ....========|====.....
   18  left      0    0   160    160       77  |==...................  SLACK
   19  right   766  283  1051    767      384  ....========|====.....
   20  left      0    0   141    141       66  |==...................  SLACK
   21  right   766  275  1062    787      393  ....========|====.....
   22  left      0    0   160    160       77  |==...................  SLACK
   23  right   766  283  1051    767      384  ....========|====.....
   24  left      0    0   141    141       66  |==...................  SLACK

Slack when rolling: spokes 2, 4, 6, 8, 10, 12, 14, 16, 18, 20, 22, 24.
Slack when pedalling: spokes 2, 4, 6, 8, 10, 12, 14, 16, 18, 20, 22, 24.
Slack when braking: spokes 2, 4, 6, 8, 10, 12, 14, 16, 18, 20, 22, 24.
Slack when swaying left: spokes 2, 4, 6, 8, 10, 12, 14, 16, 18, 20, 22, 24.
Slack when swaying right: spokes 2, 4, 6, 8, 10, 12, 14, 16, 18, 20, 22, 24.
Slack when hitting a bump: spokes 2, 4, 6, 8, 10, 12, 14, 16, 18, 20, 22, 24.
The rim is taken to be true.

No list of up to 2 nipples was found to mend this wheel, but it's strong
enough. True it, and bring every spoke to:
  578 N on the left, off the chart
  1090 N on the right, reading 24.5

Every spoke will then stay between 240 N and 1214 N under all loads.
If the rim won't run true at these tensions, straighten or replace it.
