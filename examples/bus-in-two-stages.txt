Cycle 80 s: 66 s of green and 14 s of clearance

Stage  Start  Green  Clearance
A          0     34          4
B         38      9          5
C         52     23          5

Movement  Type  When   Green  Minimum  Load
Main      car   0-34      34        7   79%
Turn      car   38-47      9        7   75%
Side      car   52-75     23        7   78%
Bus       bus   0-47      47        7    6%

Extending Bus by 8 s

Movement  Change        Green  Load
Bus       gains 8 s  47 -> 55  6% -> 5%
Main      gains 4 s  34 -> 38  79% -> 71%
Turn      gains 4 s   9 -> 13  75% -> 52%
Side      pays 8 s   23 -> 15  78% -> 119%  overloaded

Stage  Start  Green  Clearance
A          0     38          4  at maximum
B         42     13          5
C         60     15          5
