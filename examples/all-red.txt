Cycle 90 s: 80 s of green and 10 s of clearance

Stage  Start  Green  Clearance
A          0     30          5  at maximum
Red       35     30          0
B         65     20          5  at maximum

Movement  Type  When   Green  Minimum  Load
Main      car   0-30      30        7  150%  overloaded
Side      car   65-85     20        7   75%
