36 spokes carry 817 N, tried at 360 angles under 6 loads.
Tensions are in newtons.

spoke  side   rest  low  high  swing  rolling  0                 1400
    1  right  1060  484  1156    673      328  .......=========|==...
    2  left    900  342  1016    674      325  .....=========|=......
    3  right  1030  430  1152    722      341  ......==========|==...
    4  left    930  395  1048    653      310  ......========|==.....
    5  right  1050  474  1146    673      328  .......=========|==...
    6  left    910  352  1026    674      325  .....=========|==.....
    7  right  1080  480  1202    722      341  .......=========|==...
    8  left    890  355  1008    653      310  .....========|==......
    9  right  1040  464  1136    673      328  .......=========|=....
   10  left    920  362  1036    674      325  .....=========|==.....
   11  right  1050  450  1172    722      341  .......=========|==...
   12  left    940  405  1058    653      310  ......========|==.....
   13  right  1020  444  1116    673      328  ......==========|=....
   14  left    900  342  1016    674      325  .....=========|=......
   15  right  1070  470  1192    722      341  .......=========|==...
   16  left    910  375  1028    653      310  .....=========|==.....
   17  right  1040  464  1136    673      328  .......=========|=....
   18  left    890  332  1006    674      325  .....========|==......
   19  right  1060  460  1182    722      341  .......=========|==...
   20  left    930  395  1048    653      310  ......========|==.....
   21  right  1030  454  1126    673      328  .......=========|=....
   22  left    910  352  1026    674      325  .....=========|==.....
   23  right  1050  450  1172    722      341  .......=========|==...
   24  left    900  365  1018    653      310  .....=========|=......
   25  right  1070  494  1166    673      328  .......=========|==...
   26  left    920  362  1036    674      325  .....=========|==.....
   27  right  1040  440  1162    722      341  ......==========|==...
   28  left    900  365  1018    653      310  .....=========|=......
   29  right  1030  454  1126    673      328  .......=========|=....
   30  left    930  372  1046    674      325  .....=========|==.....
   31  right  1060  460  1182    722      341  .......=========|==...
   32  left    910  375  1028    653      310  .....=========|==.....
   33  right  1050  474  1146    673      328  .......=========|==...
   34  left    890  332  1006    674      325  .....========|==......
   35  right  1040  440  1162    722      341  ......==========|==...
   36  left    920  385  1038    653      310  ......========|==.....

No spoke goes slack.
The rim is 4.90 mm out of true, and 0.50 mm is allowed.

No list of up to 8 nipples was found to mend this wheel, but it's strong
enough. True it, and bring every spoke to:
  877 N on the left
  1010 N on the right

Every spoke will then stay between 319 N and 1132 N under all loads.
If the rim won't run true at these tensions, straighten or replace it.
