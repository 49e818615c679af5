Cycle 90 s: 80 s of green and 10 s of clearance

Stage  Start  Green  Clearance
A          0     49          6
B         55     23          0
C         78      8          4

Movement  Type        When   Green  Minimum  Load
Main      car         0-49      49        7   72%
Side      car         55-86     31        7   73%
Bus       bus         0-49      49        7    7%
Walk      pedestrian  55-78     23       17

From  To    Needs  Gets
Main  Side      5     6
Side  Main      4     4  tight
Bus   Side      5     6
Side  Bus       4     4  tight
Main  Walk      5     6
Walk  Main     12    12  tight
Bus   Walk      5     6
Walk  Bus       9    12

Extending Bus by 10 s: there is only room for 6 s

Movement  Change        Green  Load
Bus       gains 6 s  49 -> 55  7% -> 6%
Main      gains 6 s  49 -> 55  72% -> 64%
Side      pays 6 s   31 -> 25  73% -> 90%
Walk      pays 6 s   23 -> 17

Stage  Start  Green  Clearance
A          0     55          6
B         61     17          0
C         78      8          4
