36 spokes carry 909 N, tried at 360 angles under 6 loads.
Tensions are in newtons.

spoke  side   rest  low  high  swing  rolling  0                 1400
    1  left    632  134   699    565      281  ..=======|=...........
    2  right   805  235   928    693      320  ...=========|==.......
    3  left    659  131   730    599      299  ..========|=..........
    4  right   828  258   987    729      320  ....=========|==......
    5  left    628  130   695    565      281  ..=======|=...........
    6  right   796  226   919    693      320  ...=========|==.......
    7  left    613   85   684    599      299  .========|=...........
    8  right   830  260   989    729      320  ....=========|==......
    9  left    654  156   721    565      281  ..========|=..........
   10  right   794  224   917    693      320  ...=========|==.......
   11  left    642  114   713    599      299  .=========|=..........
   12  right   829  259   988    729      320  ....=========|==......
   13  left    582   84   649    565      281  .========|=...........
   14  right   763  193   886    693      320  ...========|==........
   15  left    579   51   650    599      299  =========|=...........
   16  right   826  256   985    729      320  ....========|===......
   17  left    620  122   687    565      281  .========|=...........
   18  right   792  222   915    693      320  ...=========|==.......
   19  left    581   53   652    599      299  =========|=...........
   20  right   766  196   925    729      320  ...=========|==.......
   21  left    611  113   678    565      281  .========|=...........
   22  right   729  159   852    693      320  ..=========|==........
   23  left    652  124   723    599      299  .=========|=..........
   24  right   800  230   959    729      320  ...=========|===......
   25  left    595   97   662    565      281  .========|=...........
   26  right   814  244   937    693      320  ...=========|==.......
   27  left    637  109   708    599      299  .=========|=..........
   28  right   813  243   972    729      320  ...=========|===......
   29  left    655  157   722    565      281  ..========|=..........
   30  right   795  225   918    693      320  ...=========|==.......
   31  left    629  101   700    599      299  .========|=...........
   32  right   825  255   984    729      320  ....========|===......
   33  left    643  145   710    565      281  ..========|=..........
   34  right   832  262   955    693      320  ....=========|==......
   35  left    661  133   732    599      299  ..========|=..........
   36  right   793  223   952    729      320  ...=========|==.......

No spoke goes slack.
The rim is 0.39 mm out of true, and 0.30 mm is allowed.

Turn 5 nipples:
  spoke 12  right  tighten  1 quarter turn  from 829 N to 937 N
  spoke 16  right  tighten  1 quarter turn  from 826 N to 926 N
  spoke 36  right  tighten  1 quarter turn  from 793 N to 922 N
  spoke 6   right  loosen   1 quarter turn  from 796 N to 709 N
  spoke 26  right  loosen   1 quarter turn  from 814 N to 715 N

Every spoke will then stay between 60 N and 1096 N under all loads.
The rim will be 0.29 mm out of true, and 0.30 mm is allowed.
