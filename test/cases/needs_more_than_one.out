24 spokes carry 623 N, tried at 360 angles under 6 loads.
Tensions are in newtons.

spoke  side   rest  low  high  swing  rolling  0                 1400
    1  right  1020  503  1138    635      306  .......=========|=....
    2  left    620  148   742    594      289  ..=======|==..........
    3  right  1220  678  1373    696      322  ..........=========|==
    4  left    850  403   984    581      265  ......=======|==......
    5  right   556   39   674    635      306  ========|==...........  nearly slack
    6  left    848  376   970    594      289  .....========|==......
    7  right  1204  662  1357    696      322  ..........========|===
    8  left    555  108   689    581      265  .=======|==...........
    9  right  1035  518  1153    635      306  ........========|==...
   10  left    727  255   849    594      289  ....=======|==........
   11  right   938  396  1091    696      322  ......========|===....
   12  left    777  330   911    581      265  .....=======|==.......
   13  right   844  327   962    635      306  .....========|==......
   14  left    933  461  1055    594      289  .......=======|==.....
   15  right  1059  517  1212    696      322  ........========|===..
   16  left    379    0   513    513      265  =====|===.............  SLACK
   17  right  1099  582  1217    635      306  .........========|==..
   18  left    927  455  1049    594      289  .......=======|==.....
   19  right   889  347  1042    696      322  .....========|===.....
   20  left    758  311   892    581      265  ....=======|===.......
   21  right  1002  485  1120    635      306  .......========|==....
   22  left    764  292   886    594      289  ....========|=........
   23  right   991  449  1144    696      322  .......========|==....
   24  left    751  304   885    581      265  ....=======|==........

Slack when hitting a bump: spoke 16.
The rim is 1.11 mm out of true, and 0.50 mm is allowed.

No list of up to 1 nipple was found to mend this wheel, but it's strong enough.
True it, and bring every spoke to:
  760 N on the left
  1010 N on the right

Every spoke will then stay between 289 N and 1163 N under all loads.
If the rim won't run true at these tensions, straighten or replace it.
