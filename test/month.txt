Minutes that the generator ran, and that each line was off
Day   Sun Generator    Clinic      Pump    Market Riverside   Hilltop School Rd      Mill
  1  100%        60         0         1         5         4         3         2       287
  2   95%        30         0         0         0         0         0         0       331
  3   90%         0         0         0         0         0         0         0       565
  4   45%       240         0         0         0         0         0         0      1389
  5   30%        35         0         0       864       695       539       528      1440
  6   85%         0         0         0         0         0         0         6      1097
  7  100%         0         0         0         0         0         0         0        74
  8   90%         0         0         0         0         0         0         0       713
  9   40%       284         0         0         0         0         0         0      1405
 10   25%       251         0         0       240       404       545       578      1440
 11   20%         0         0         0      1193      1135      1021      1092      1440
 12   35%         0         0         0       876       889       537       512      1440
 13   80%         0         0         0         0         0        44         0      1212
 14  100%         0         0         0         0         0         9         0       115
 15   95%         0         0         0         0         0         0         0        71
 16   60%        78         0         0         0         0         0         0      1397
 17  100%         0         0         0         0         0         0         0       112
 18   30%       378         0         0         0         0         0         0      1412
 19   15%        60         0         0      1041      1038      1088      1092      1440
 20   10%         0         0         0      1440      1440      1431      1432      1440
 21   70%         0         0         0        12         5       128       126      1416
 22   95%         0         0         0         0         0         0         0       405
 23  100%         0         0         0         0         0         0         0       305
 24   50%       177         0         0         0         0         0         0      1399
 25   35%       371         0         0         0         0         0         0      1411
 26   40%         0         0         0       461       505       761       753      1438
 27   90%         0         0         0         0         0        10         0       441
 28  100%         0         0         0         0        12         0         0       315
Total          1964         0         1      6132      6127      6116      6121     25950
Starts, cuts     14         0         0        12        22        45        34        33
Overloads: 0
