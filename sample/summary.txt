Item   Routine  Quantity  Unit cost  Stock value  Goods gone  Money spent
rice   old            -2   103.0000      -206.00      529.00
       new            -2     3.0000        -6.00      329.00       323.00
salt   old            25     0.2500         6.25        3.75
       new            25     0.2500         6.25        3.75        10.00
oil    old             0          -        13.00       75.00
       new             0          -         0.00       88.00        88.00
Total  old                               -186.75      607.75
       new                                  0.25      420.75       421.00

Item   First divergence                    Profit overstated then  At the end
rice   line 8: delivery of 101 for 303.00                  100.00     -200.00
salt   none
oil    line 10: freight of 12.00 on D2                       9.00       13.00
Total                                                                 -187.00
