// The route tables that several files of tests use.

// P3 is beyond S1, whichever route is set from it.
pub const junction = """
  main    S1  P1=normal   P2=normal
  branch  S1  P1=reverse  P3=reverse
  siding  S2  P3=normal
  """

pub const station = """
  main S1 [T1] P1=normal [T2] P2=normal [T3]
  bay  S2 [T1] P1=reverse [T4]
  back S3 [T2] P2=normal [T1] P1=normal [T4]
  """

pub const crossing = """
  main  S1 [T1] P1=normal [T2] P2=normal [T3]
  cross S4 [T2] P2=reverse [T5]
  """
