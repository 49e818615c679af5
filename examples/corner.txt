Cycle 90 s: 80 s of green and 10 s of clearance

Stage  Start  Green  Clearance
A          0     50          5
B         55     30          5

Movement  Type        When   Green  Minimum  Load
Main      car         0-50      50        7   80%
Bus       bus         0-50      50        7    6%
Side      car         55-85     30        7   80%
Walk      pedestrian  55-85     30       17

Extending Bus by 10 s

Movement  Change         Green  Load
Bus       gains 10 s  50 -> 60  6% -> 5%
Main      gains 10 s  50 -> 60  80% -> 67%
Side      pays 10 s   30 -> 20  80% -> 120%  overloaded
Walk      pays 10 s   30 -> 20

Stage  Start  Green  Clearance
A          0     60          5
B         65     20          5
