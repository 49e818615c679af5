Cycle 91 s: 81 s of green and 10 s of clearance

Stage  Start  Green  Clearance
A          0     40          5
B         45     41          5

Movement  Type  When   Green  Minimum  Load
North     car   45-86     41        7   62%
East      car   0-40      40        7   64%
