# route  signal  sections, each followed by its points
main     S1      [T1] P1=normal   [T2] P2=normal  [T3]
bay      S2      [T1] P1=reverse  [T4]
back     S3      [T2] P2=normal   [T1] P1=normal  [T4]
