Cycle 22 s: 20 s of green and 2 s of clearance

Stage  Start  Green  Clearance
A          0      3          0
B          3      2          0
C          5      4          1
D         10     11          1

Movement  Type        When        Green  Minimum  Load
a         car         0-3, 5-9        7        2  105%  overloaded
b         car         3-5, 10-21     13        2   14%
Bus       bus         0-5             5        3   37%
Walk      pedestrian  3-9             6        6
c         car         10-21          11        2   97%
d         car         10-3           15        1  330%  overloaded

Extending Bus by 3 s: in whole seconds it comes to 4 s

Movement  Change       Green  Load
Bus       gains 4 s   5 -> 9  37% -> 21%
c         pays 2 s   11 -> 9  97% -> 119%  overloaded

Stage  Start  Green  Clearance
A          0      5          0
B          5      4          0
C          9      2          1
D         12      9          1
