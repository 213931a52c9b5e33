36 spokes carry 1121 N, tried at 360 angles under 6 loads.
Tensions are in newtons.

spoke  side   rest  low  high  swing  rolling  0                 1200
    1  right   996  206  1128    922      450  ...===============|==.
    2  left    840   73   998    925      447  .==============|===...  nearly slack
    3  right   996  173  1163    991      468  ...===============|===
    4  left    840  106  1002    896      425  .==============|===...
    5  right   996  206  1128    922      450  ...===============|==.
    6  left    840   73   998    925      447  .==============|===...  nearly slack
    7  right   996  173  1163    991      468  ...===============|===
    8  left    840  106  1002    896      425  .==============|===...
    9  right   996  206  1128    922      450  ...===============|==.
   10  left    840   73   998    925      447  .==============|===...  nearly slack
   11  right   996  173  1163    991      468  ...===============|===
   12  left    840  106  1002    896      425  .==============|===...
   13  right   996  206  1128    922      450  ...===============|==.
   14  left    840   73   998    925      447  .==============|===...  nearly slack
   15  right   996  173  1163    991      468  ...===============|===
   16  left    840  106  1002    896      425  .==============|===...
   17  right   996  206  1128    922      450  ...===============|==.
   18  left    840   73   998    925      447  .==============|===...  nearly slack
   19  right   996  173  1163    991      468  ...===============|===
   20  left    840  106  1002    896      425  .==============|===...
   21  right   996  206  1128    922      450  ...===============|==.
   22  left    840   73   998    925      447  .==============|===...  nearly slack
   23  right   996  173  1163    991      468  ...===============|===
   24  left    840  106  1002    896      425  .==============|===...
   25  right   996  206  1128    922      450  ...===============|==.
   26  left    840   73   998    925      447  .==============|===...  nearly slack
   27  right   996  173  1163    991      468  ...===============|===
   28  left    840  106  1002    896      425  .==============|===...
   29  right   996  206  1128    922      450  ...===============|==.
   30  left    840   73   998    925      447  .==============|===...  nearly slack
   31  right   996  173  1163    991      468  ...===============|===
   32  left    840  106  1002    896      425  .==============|===...
   33  right   996  206  1128    922      450  ...===============|==.
   34  left    840   73   998    925      447  .==============|===...  nearly slack
   35  right   996  173  1163    991      468  ...===============|===
   36  left    840  106  1002    896      425  .==============|===...

No spoke goes slack.
The rim is taken to be true.

No list of up to 8 nipples was found to mend this wheel, but it's strong
enough. True it, and bring every spoke to:
  859 N on the left, reading 22.0
  990 N on the right, reading 23.5
This gauge is too coarse to set these safely, so use a finer one.

Every spoke will then stay between 92 N and 1157 N under all loads.
If the rim won't run true at these tensions, straighten or replace it.
