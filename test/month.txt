Minutes that the generator ran, and that each line was off
Day   Sun Generator    Clinic      Pump    Market Riverside   Hilltop School Rd      Mill
  1  100%        60         0         1         5         4         3         2       287
  2   95%        30         0         0         0         0         0         0       331
  3   90%         0         0         0         0         0         0         0       565
  4   45%       240         0         0         0         0         0         0      1389
  5   30%        35         0         0       832       636       609       629      1440
  6   85%         0         0         0         0         0         6         0      1098
  7  100%         0         0         0         0         0         5         0        74
  8   90%         0         0         0         0         0         0         0       728
  9   40%       284         0         0         0         0         0         0      1405
 10   25%       251         0         0       270       483       476       467      1440
 11   20%         0         0         0      1200      1110      1020      1100      1440
 12   35%         0         0         0       797       702       789       728      1440
 13   80%         0         0         0         0         0        41         0      1207
 14  100%         0         0         0         0         0         0         8       112
 15   95%         0         0         0         0         0         0         0        70
 16   60%        78         0         0         0         0         0         0      1397
 17  100%         0         0         0         0         0         0         0       111
 18   30%       378         0         0         0         0         0         0      1412
 19   15%        60         0         0      1028      1106      1033      1074      1440
 20   10%         0         0         0      1440      1440      1426      1435      1440
 21   70%         0         0         0        15        58       108        76      1414
 22   95%         0         0         0         0         0         0         0       399
 23  100%         0         0         0         0         0         0         0       305
 24   50%       177         0         0         0         0         0         0      1399
 25   35%       371         0         0         0         0         0         0      1411
 26   40%         0         0         0       568       566       592       579      1440
 27   90%         0         0         0         0         0         0        12       442
 28  100%         0         0         0         0        12         0         0       315
Total          1964         0         1      6155      6117      6108      6110     25951
Starts, cuts     14         0         0        16        28        46        36        34
Overloads: 0
