# route  signal  points
main     S1      P1=normal   P2=normal
branch   S1      P1=reverse  P3=reverse
siding   S2      P3=normal
