24 spokes carry 745 N, tried at 360 angles under 6 loads.
Tensions are in newtons.

spoke  side   rest  low  high  swing  rolling  0                 1200
    1  left    575  193   669    476      234  ...=======|==.........
    2  right  1173  564  1321    757      366  ..........===========|  too tight
    3  left    557  139   689    550      265  ..========|==.........
    4  right  1155  571  1338    767      356  ..........===========|  too tight
    5  left    538  156   632    476      234  ..=======|==..........
    6  right  1118  509  1266    757      366  .........===========|=  too tight
    7  left    697  279   829    550      265  .....=======|===......
    8  right  1145  561  1328    767      356  ..........==========|=  too tight
    9  left    517  135   611    476      234  ..=======|==..........
   10  right  1079  470  1227    757      366  ........===========|==  too tight
   11  left    538  120   670    550      265  ..=======|===.........
   12  right  1175  591  1358    767      356  ..........===========|  too tight
   13  left    555  173   649    476      234  ...=======|=..........
   14  right  1051  442  1199    757      366  ........===========|==
   15  left    568  150   700    550      265  ..========|==.........
   16  right  1105  521  1288    767      356  .........===========|=  too tight
   17  left    568  186   662    476      234  ...=======|==.........
   18  right  1131  522  1279    757      366  .........===========|=  too tight
   19  left    546  128   678    550      265  ..========|==.........
   20  right  1169  585  1352    767      356  ..........===========|  too tight
   21  left    606  224   700    476      234  ....=======|=.........
   22  right  1110  501  1258    757      366  .........===========|=  too tight
   23  left    584  166   716    550      265  ...=======|===........
   24  right  1024  440  1207    767      356  ........==========|===  too tight

No spoke goes slack.
The rim is 0.37 mm out of true, and 0.50 mm is allowed.

Turn 7 nipples:
  spoke 7   left   loosen  1 quarter turn  from 697 N to 484 N
  spoke 8   right  loosen  1 quarter turn  from 1145 N to 997 N
  spoke 12  right  loosen  1 quarter turn  from 1175 N to 976 N
  spoke 10  right  loosen  1 quarter turn  from 1079 N to 852 N
  spoke 20  right  loosen  1 quarter turn  from 1169 N to 983 N
  spoke 22  right  loosen  1 quarter turn  from 1110 N to 914 N
  spoke 24  right  loosen  1 quarter turn  from 1024 N to 831 N

Every spoke will then stay between 53 N and 1179 N under all loads.
The rim will be 0.30 mm out of true, and 0.50 mm is allowed.
