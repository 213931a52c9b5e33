24 spokes carry 1162 N, tried at 360 angles under 6 loads.
Tensions are in newtons.

spoke  side   rest  low  high  swing  rolling  0                 1400
    1  right  1080  358  1301    943      572  .....===========|====.
    2  left    810  125  1038    913      538  .===========|====.....
    3  right  1060  319  1346   1027      600  .....===========|=====
    4  left    830  162  1080    918      494  ..===========|===.....
    5  right  1100  378  1321    943      572  .....============|===.
    6  left    800  115  1028    913      538  .===========|====.....
    7  right  1070  329  1356   1027      600  .....===========|=====
    8  left    820  152  1070    918      494  ..==========|====.....
    9  right  1090  368  1311    943      572  .....============|===.
   10  left    810  125  1038    913      538  .===========|====.....
   11  right  1050  309  1336   1027      600  ....============|=====
   12  left    830  162  1080    918      494  ..===========|===.....
   13  right  1080  358  1301    943      572  .....===========|====.
   14  left    800  115  1028    913      538  .===========|====.....
   15  right  1100  359  1386   1027      600  .....============|====
   16  left    820  152  1070    918      494  ..==========|====.....
   17  right  1070  348  1291    943      572  .....===========|====.
   18  left    810  125  1038    913      538  .===========|====.....
   19  right  1060  319  1346   1027      600  .....===========|=====
   20  left    830  162  1080    918      494  ..===========|===.....
   21  right  1090  368  1311    943      572  .....============|===.
   22  left    800  115  1028    913      538  .===========|====.....
   23  right  1080  339  1366   1027      600  .....===========|=====
   24  left    820  152  1070    918      494  ..==========|====.....

The rim folds or won't settle when hitting a bump, so the table leaves that
out.
The rim is taken to be true.

A stronger wheel is needed. Even if it's true and evenly tensioned, this one
can't keep its spokes between 50 N and 1400 N under this load. Try a stiffer
rim, more spokes or less luggage.
