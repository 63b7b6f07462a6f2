Item   Routine  Quantity  Unit cost  Stock value  Goods gone  Money spent
rice   old            -2   113.1000      -226.20      559.30
       new            -2     3.1000        -6.20      339.30       333.10
Total  old                               -226.20      559.30
       new                                 -6.20      339.30       333.10

Item   First divergence                    Profit overstated then  At the end
rice   line 5: delivery of 101 for 303.00                  100.00     -220.00
Total                                                                 -220.00

Month    Money spent  Stock value  Goods gone   Moved  Restated gone  Old gone  Profit overstated
2026-01        20.00      -120.00      140.00   60.00         200.00    140.00              60.00
2026-02       303.00         3.00      180.00  -60.00         120.00     80.00              40.00
2026-03        10.10        -6.20       19.30    0.00          19.30    339.30            -320.00
Total         333.10                   339.30    0.00         339.30    559.30            -220.00

Line  Date        Item  Kind      Belongs to  Posted to  Amount
   5  2026-02-03  rice  delivery  2026-01     2026-01     60.00
   6  2026-03-12  rice  freight   2026-01     2026-03      6.00
   6  2026-03-12  rice  freight   2026-02     2026-03      4.00

Line  Date        Item  Unsettled  Provisional cost
   7  2026-03-20  rice          2              6.20
