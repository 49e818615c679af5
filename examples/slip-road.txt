Cycle 80 s: 71 s of green and 9 s of clearance

Stage  Start  Green  Clearance
A          0     50          5
B         55     21          4

Movement  Type        When   Green  Minimum  Load
Main      car         0-50      50        7   67%
Slip      car         0-80      80        7   17%
Walk      pedestrian  55-76     21       21
