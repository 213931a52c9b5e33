24 spokes carry 608 N, tried at 360 angles under 6 loads.
Tensions are in newtons.

spoke  side   rest  low  high  swing  rolling  0                 1400
    1  right  1080  575  1196    620      299  .........=======|==...
    2  left    810  350   929    579      281  .....=======|==.......
    3  right  1060  530  1210    679      314  ........========|===..
    4  left    830  394   961    566      258  ......=======|==......
    5  right  1100  595  1216    620      299  .........========|==..
    6  left    800  340   919    579      281  .....=======|==.......
    7  right  1070  540  1220    679      314  ........========|===..
    8  left    820  384   951    566      258  ......======|==.......
    9  right  1090  585  1206    620      299  .........========|=...
   10  left    810  350   929    579      281  .....=======|==.......
   11  right  1050  520  1200    679      314  ........========|==...
   12  left    830  394   961    566      258  ......=======|==......
   13  right  1080  575  1196    620      299  .........=======|==...
   14  left    800  340   919    579      281  .....=======|==.......
   15  right  1100  570  1250    679      314  ........=========|==..
   16  left    820  384   951    566      258  ......======|==.......
   17  right  1070  565  1186    620      299  ........========|==...
   18  left    810  350   929    579      281  .....=======|==.......
   19  right  1060  530  1210    679      314  ........========|===..
   20  left    830  394   961    566      258  ......=======|==......
   21  right  1090  585  1206    620      299  .........========|=...
   22  left    800  340   919    579      281  .....=======|==.......
   23  right  1080  550  1230    679      314  ........========|===..
   24  left    820  384   951    566      258  ......======|==.......

No spoke goes slack.
The rim is taken to be true.

The wheel is sound. Leave the nipples alone.
