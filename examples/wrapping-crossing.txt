Cycle 90 s: 75 s of green and 15 s of clearance

Stage  Start  Green  Clearance
A          0      9          5
B         14     51          5
C         70     15          5

Movement  Type        When   Green  Minimum  Load
Bus       bus         0-9        9        7   34%
Main      car         14-65     51        7   89%
Side      car         70-85     15        7   34%
Walk      pedestrian  70-9      29       29

Extending Bus by 10 s

Movement  Change         Green  Load
Bus       gains 10 s   9 -> 19  34% -> 16%
Walk      gains 10 s  29 -> 39
Main      pays 10 s   51 -> 41  89% -> 110%  overloaded

Stage  Start  Green  Clearance
A          0     19          5
B         24     41          5
C         70     15          5
