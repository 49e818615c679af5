Cycle 90 s: 80 s of green and 10 s of clearance

Stage  Start  Green  Clearance
A          0     50          5  at maximum
B         55     30          5

Movement  Type        When   Green  Minimum  Load
Main      car         0-50      50        7   90%
Side      car         55-85     30        7   50%
Walk      pedestrian  55-85     30       17
