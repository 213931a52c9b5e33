20 spokes carry 709 N, tried at 360 angles under 6 loads.
Tensions are in newtons.

spoke  side   rest  low  high  swing  rolling  0                 1200
    1  right  1073  473  1195    722      358  ........===========|==
    2  left   1002  385  1170    785      382  .......===========|===
    3  right   944  297  1122    825      397  .....============|===.
    4  left   1023  439  1218    780      362  ........==========|===  too tight
    5  right  1220  620  1342    722      358  ...........==========|  too tight
    6  left    945  328  1113    785      382  ......===========|===.
    7  right  1083  436  1261    825      397  .......============|==  too tight
    8  left    927  343  1122    780      362  ......==========|====.
    9  right   928  328  1050    722      358  ......===========|==..
   10  left   1015  398  1183    785      382  .......===========|===
   11  right   985  338  1163    825      397  ......============|===
   12  left   1037  453  1232    780      362  ........===========|==  too tight
   13  right  1053  453  1175    722      358  ........===========|==
   14  left   1008  391  1176    785      382  .......===========|===
   15  right  1019  372  1197    825      397  ......============|===
   16  left    928  344  1123    780      362  ......===========|===.
   17  right   986  386  1108    722      358  .......===========|==.
   18  left    997  380  1165    785      382  ......============|===
   19  right  1083  436  1261    825      397  .......============|==  too tight
   20  left    946  362  1141    780      362  ......===========|===.

No spoke goes slack.
The rim is 0.61 mm out of true, and 0.30 mm is allowed.

Turn 5 nipples:
  spoke 8   left   loosen   2 quarter turns  from 927 N to 697 N
  spoke 2   left   tighten  1 quarter turn   from 1002 N to 869 N
  spoke 11  right  loosen   2 quarter turns  from 985 N to 758 N
  spoke 18  left   loosen   3 quarter turns  from 997 N to 743 N
  spoke 19  right  loosen   2 quarter turns  from 1083 N to 940 N

Every spoke will then stay between 107 N and 1200 N under all loads.
The rim will be 0.22 mm out of true, and 0.30 mm is allowed.
