Cycle 90 s: 70 s of green and 20 s of clearance

Stage        Start  Green  Clearance
High Street      0     26          4
Turn            30     14          5
Bus             49      6          5
Mill Lane       60     24          6

Movement     Type        When   Green  Minimum  Load
High east    car         0-44      44        7   86%
High west    car         0-26      26        7   87%
High turn    car         30-44     14        7   81%
Mill north   car         60-84     24        7   84%
Bus gate     bus         49-55      6        6   50%
Across High  pedestrian  60-84     24       20
Across Mill  pedestrian  0-26      26       15

Extending Bus gate by 10 s

Movement     Change         Green  Load
Bus gate     gains 10 s   6 -> 16  50% -> 19%
High east    pays 6 s    44 -> 38  86% -> 99%
High west    pays 4 s    26 -> 22  87% -> 103%  overloaded
High turn    pays 2 s    14 -> 12  81% -> 94%
Mill north   pays 4 s    24 -> 20  84% -> 101%  overloaded
Across High  pays 4 s    24 -> 20
Across Mill  pays 4 s    26 -> 22

Stage        Start  Green  Clearance
High Street      0     22          4
Turn            26     12          5
Bus             43     16          5
Mill Lane       64     20          6
