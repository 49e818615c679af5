Cycle 90 s: 76 s of green and 14 s of clearance

Stage  Start  Green  Clearance
A          0     46          5
Gate      51      7          4
B         62     23          5

Movement  Type  When   Green  Minimum  Load
Main      car   0-46      46        7   77%
Side      car   62-85     23        7   77%
Bus       bus   51-58      7        7   43%

Extending Bus by 10 s: there is only room for 4 s

Movement  Change        Green  Load
Bus       gains 4 s   7 -> 11  43% -> 28%
Main      pays 3 s   46 -> 43  77% -> 82%
Side      pays 1 s   23 -> 22  77% -> 80%

Stage  Start  Green  Clearance
A          0     43          5
Gate      48     11          4  at maximum
B         63     22          5
