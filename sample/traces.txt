Line  rice                                       Quantity  Old unit cost  New unit cost  Old gone  New gone  Profit overstated
   2  delivery of 10 for 20.00                         10         2.0000         2.0000      0.00      0.00               0.00
   5  sale of 70                                      -60         2.0000         2.0000    140.00    140.00               0.00
   6  sale of 40                                     -100         2.0000         2.0000    220.00    220.00               0.00
 * 8  delivery of 101 for 303.00                        1       103.0000         3.0000    220.00    320.00             100.00
        corrects 60 of line 5: 120.00 to 180.00
        corrects 40 of line 6: 80.00 to 120.00
  12  sale of 3                                        -2       103.0000         3.0000    529.00    329.00            -200.00

Line  oil                        Quantity  Old unit cost  New unit cost  Old gone  New gone  Profit overstated
   4  delivery of 20 for 100.00        20         5.0000         5.0000      0.00      0.00               0.00
   9  sale of 15                        5         5.0000         5.0000     75.00     75.00               0.00
* 10  freight of 12.00 on D2            5         7.4000         5.6000     75.00     84.00               9.00
  11  return of 5 for 24.00             0              -              -     75.00     88.00              13.00
