36 spokes carry 866 N, tried at 360 angles under 6 loads.
Tensions are in newtons.

spoke  side   rest  low  high  swing  rolling  0                 1300
    1  right   944  334  1046    712      348  .....==========|==....
    2  left    840  248   962    714      345  ....==========|==.....
    3  right   996  360  1125    765      362  ......==========|===..
    4  left    840  273   965    693      329  ....==========|==.....
    5  right   996  386  1098    712      348  ......==========|==...
    6  left    803  211   925    714      345  ...==========|==......
    7  right  1048  412  1177    765      362  ......===========|==..
    8  left    840  273   965    693      329  ....==========|==.....
    9  right   944  334  1046    712      348  .....==========|==....
   10  left    840  248   962    714      345  ....==========|==.....
   11  right   996  360  1125    765      362  ......==========|===..
   12  left    892  325  1017    693      329  .....==========|==....
   13  right   944  334  1046    712      348  .....==========|==....
   14  left    840  248   962    714      345  ....==========|==.....
   15  right   996  360  1125    765      362  ......==========|===..
   16  left    840  273   965    693      329  ....==========|==.....
   17  right   944  334  1046    712      348  .....==========|==....
   18  left    803  211   925    714      345  ...==========|==......
   19  right   996  360  1125    765      362  ......==========|===..
   20  left    840  273   965    693      329  ....==========|==.....
   21  right   944  334  1046    712      348  .....==========|==....
   22  left    803  211   925    714      345  ...==========|==......
   23  right   996  360  1125    765      362  ......==========|===..
   24  left    803  236   928    693      329  ...==========|==......
   25  right   996  386  1098    712      348  ......==========|==...
   26  left    803  211   925    714      345  ...==========|==......
   27  right   996  360  1125    765      362  ......==========|===..
   28  left    840  273   965    693      329  ....==========|==.....
   29  right   944  334  1046    712      348  .....==========|==....
   30  left    892  300  1014    714      345  .....==========|==....
   31  right   892  256  1021    765      362  ....===========|==....
   32  left    803  236   928    693      329  ...==========|==......
   33  right  1184  574  1286    712      348  .........===========|=  too tight
   34  left    766  174   888    714      345  ..==========|===......
   35  right   892  256  1021    765      362  ....===========|==....
   36  left    944  377  1069    693      329  ......=========|===...

No spoke goes slack.
The rim is 0.40 mm out of true, and 0.50 mm is allowed.

Turn 1 nipple:
  spoke 33  right  loosen  2 quarter turns  from 1184 N to 979 N
    should now read 23.0 to 23.5

Every spoke will then stay between 189 N and 1171 N under all loads.
The rim will be 0.09 mm out of true, and 0.50 mm is allowed.
