36 spokes carry 1180 N, tried at 360 angles under 6 loads.
Tensions are in newtons.

spoke  side   rest  low  high  swing  rolling  0                 1200
    1  right  1023  254  1297   1043      414  ....==============|===  too tight
    2  left    801   47  1061   1014      400  ==============|=====..  nearly slack
    3  right   967  189  1232   1043      422  ...==============|====  too tight
    4  left    823   77  1078   1000      389  .==============|====..
    5  right   942  173  1216   1043      414  ...==============|====  too tight
    6  left    897  143  1157   1014      400  ..==============|=====
    7  right   876   98  1141   1043      422  .===============|====.
    8  left    902  156  1157   1000      389  ..==============|=====
    9  right   886  117  1160   1043      414  ..==============|=====
   10  left    929  175  1189   1014      400  ...==============|====
   11  right   876   98  1141   1043      422  .===============|====.
   12  left    872  126  1127   1000      389  ..=============|=====.
   13  right   947  178  1221   1043      414  ...==============|====  too tight
   14  left    853   99  1113   1014      400  .==============|=====.
   15  right   967  189  1232   1043      422  ...==============|====  too tight
   16  left    778   32  1033   1000      389  ==============|====...  nearly slack
   17  right  1034  265  1308   1043      414  ....==============|===  too tight
   18  left    793   39  1053   1014      400  ==============|=====..  nearly slack
   19  right  1000  222  1265   1043      422  ....==============|===  too tight
   20  left    782   36  1037   1000      389  ==============|=====..  nearly slack
   21  right   998  229  1272   1043      414  ....==============|===  too tight
   22  left    891  137  1151   1014      400  ..==============|=====
   23  right   892  114  1157   1043      422  ..==============|=====
   24  left    914  168  1169   1000      389  ...=============|=====
   25  right   789   20  1063   1043      414  ==============|=====..  nearly slack
   26  left    870  116  1130   1014      400  ..=============|=====.
   27  right  1149  371  1414   1043      422  ......===============|  too tight
   28  left    838   92  1093   1000      389  .==============|=====.
   29  right   771    2  1045   1043      414  ==============|=====..  nearly slack
   30  left    933  179  1193   1014      400  ...==============|====
   31  right   892  114  1157   1043      422  ..==============|=====
   32  left    853  107  1108   1000      389  .==============|=====.
   33  right   981  212  1255   1043      414  ...==============|====  too tight
   34  left    804   50  1064   1014      400  ==============|=====..
   35  right  1000  222  1265   1043      422  ....==============|===  too tight
   36  left    759   13  1014   1000      389  =============|=====...  nearly slack

No spoke goes slack.
The rim is 1.61 mm out of true, and 1.00 mm is allowed.

Turn 1 nipple:
  spoke 27  right  loosen  4 quarter turns  from 1149 N to 926 N

Every spoke will then stay between 97 N and 1189 N under all loads.
The rim will be 0.15 mm out of true, and 1.00 mm is allowed.
