Minutes that the generator ran, and that each line was off
Day   Sun Generator    Clinic      Pump    Market Riverside   Hilltop School Rd      Mill
  1  100%        60         0         1         5         4         3         2       287
  2   95%        30         0         0         0         0         0         0       331
  3   90%         0         0         0         0         0         0         0       565
  4   45%       240         0         0         0         0         0         0      1389
  5   30%        35         0         0       864       696       539       526      1440
  6   85%         0         0         0         0         0         0         6      1098
  7  100%         0         0         0         0         0         0         0        74
  8   90%         0         0         0         0         0         0         0       713
  9   40%       284         0         0         0         0         0         0      1405
 10   25%       251         0         0       244       409       542       554      1440
 11   20%         0         0         0      1159      1135      1090      1131      1440
 12   35%         0         0         0       883       885       518       537      1440
 13   80%         0         0         0         0         0        44         0      1208
 14  100%         0         0         0         0         0        10         0       114
 15   95%         0         0         0         0         0         0         0        71
 16   60%        78         0         0         0         0         0         0      1397
 17  100%         0         0         0         0         0         0         0       112
 18   30%       378         0         0         0         0         0         0      1412
 19   15%        60         0         0      1040      1038      1084      1099      1440
 20   10%         0         0         0      1440      1440      1426      1435      1440
 21   70%         0         0         0        15         5       130       126      1414
 22   95%         0         0         0         0         0         0         0       404
 23  100%         0         0         0         0         0         0         0       305
 24   50%       177         0         0         0         0         0         0      1399
 25   35%       371         0         0         0         0         0         0      1411
 26   40%         0         0         0       497       502       731       691      1440
 27   90%         0         0         0         0         0         0        10       442
 28  100%         0         0         0         0        11         0         0       315
Total          1964         0         1      6147      6125      6117      6117     25946
Starts, cuts     14         0         0        15        24        48        37        32
Overloads: 0
