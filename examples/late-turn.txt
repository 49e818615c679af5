Cycle 90 s: 76 s of green and 14 s of clearance

Stage  Start  Green  Clearance
A          0     36          4  at maximum
B         40     13          5
C         58     27          5

Movement  Type  When   Green  Minimum  Load
East      car   0-53      53        7   76%
West      car   0-36      36        7   98%
Turn      car   40-53     13        7   39%
Side      car   58-85     27        7   75%
