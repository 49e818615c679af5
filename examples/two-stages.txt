Cycle 90 s: 77 s of green and 13 s of clearance

Stage  Start  Green  Clearance
A          0     51          7
B         58     26          6

Movement  Type        When   Green  Minimum  Load
Main      car         0-51      51        7   79%
Side      car         58-84     26        7   77%
Walk      pedestrian  58-84     26       17

From  To    Needs  Gets
Main  Side      5     7
Side  Main      6     6  tight
Main  Walk      7     7  tight
Walk  Main      4     6
