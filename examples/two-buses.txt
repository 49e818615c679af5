Cycle 90 s: 80 s of green and 10 s of clearance

Stage  Start  Green  Clearance
A          0     51          5
B         56     29          5

Movement  Type        When   Green  Minimum  Load
Main      car         0-51      51        7   69%
Side      car         56-85     29        7   69%
Express   bus         0-51      51        7    6%
Local     bus         56-85     29        7    7%
Walk      pedestrian  56-85     29       22

Extending Express by 10 s: there is only room for 7 s

Movement  Change        Green  Load
Express   gains 7 s  51 -> 58  6% -> 6%
Main      gains 7 s  51 -> 58  69% -> 61%
Side      pays 7 s   29 -> 22  69% -> 91%
Local     pays 7 s   29 -> 22  7% -> 10%
Walk      pays 7 s   29 -> 22

Stage  Start  Green  Clearance
A          0     58          5
B         63     22          5

Extending Local by 10 s

Movement  Change         Green  Load
Local     gains 10 s  29 -> 39  7% -> 6%
Side      gains 10 s  29 -> 39  69% -> 52%
Walk      gains 10 s  29 -> 39
Main      pays 10 s   51 -> 41  69% -> 86%
Express   pays 10 s   51 -> 41  6% -> 8%

Stage  Start  Green  Clearance
A          0     41          5
B         46     39          5
