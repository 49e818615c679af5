Cycle 80 s: 62 s of green and 18 s of clearance

Stage  Start  Green  Clearance
A          0     11          4
B         15     12          2
Red       29      1          0
C         30     17          4
D         51     11          4
E         66     10          4

Movement  Type        When         Green  Minimum  Load
Main      car         0-11, 51-62     22        7  142%  overloaded
Turn      car         30-47           17        7   27%
Side      car         66-76           10        7  134%  overloaded
Walk      pedestrian  15-27           12       12

From  To    Needs  Gets
Walk  Main     24    24  tight
Main  Side      4     4  tight
Main  Walk      3     4
