// How --rank-isotopes ranks formulas by their miss.
import server/scenarios { CommandResult }
import ../main { expect_report, run_on }
import ../samples { caffeine_csv, chnops_csv, table_of }

const rutin_csv = table_of("""
  C,12,4,20,35,1.0816,0
  H,1.00782503223,1,0,60,0.0115,0
  N,14.00307400443,3,0,8,0.3653,0
  O,15.99491461957,2,0,20,0.0381,0.2055
  """)

test "--rank-isotopes puts the smaller miss first" with scenarios {
  arguments = "610.1541 464.0955 302.0427 -t 2ppm --isotopes 184000,55500,14200 --rank-isotopes"
  expect_report(rutin_csv, arguments, 0, """
    Mass 610.1541 Da, within 2 ppm: 2 formulas kept, 1 rejected.
    Fragment 464.0955 Da, within 2 ppm: 5 formulas.
    Fragment 302.0427 Da, within 2 ppm: 3 formulas.
    Isotope M+1 30.16%, within 3.02 points.
    Isotope M+2 7.72%, within 0.77 points.

    Rank  Formula            Mass  Error/ppm  DBE  M+1/%  M+2/%  Miss  Fragments  464.0955   302.0427
       1  C27H30O16    610.153385      +1.17   13  30.16   7.68  0.05  2 of 2     C21H20O12  C15H10O7
       2  C28H26N4O12  610.154722      -1.02   18  32.50   7.58  2.48  2 of 2     C21H20O12  C15H10O7

    Rejected           Mass  Error/ppm  Why
    C26H24N7O11  610.153380      +1.18  parity: the valences add up to 171, which is odd
    """)
}

test "without --rank-isotopes, the closer mass is first and no miss is shown" with scenarios {
  arguments = "610.1541 464.0955 302.0427 -t 2ppm --isotopes 184000,55500,14200"
  expect_report(rutin_csv, arguments, 0, """
    Mass 610.1541 Da, within 2 ppm: 2 formulas kept, 1 rejected.
    Fragment 464.0955 Da, within 2 ppm: 5 formulas.
    Fragment 302.0427 Da, within 2 ppm: 3 formulas.
    Isotope M+1 30.16%, within 3.02 points.
    Isotope M+2 7.72%, within 0.77 points.

    Rank  Formula            Mass  Error/ppm  DBE  M+1/%  M+2/%  Fragments  464.0955   302.0427
       1  C28H26N4O12  610.154722      -1.02   18  32.50   7.58  2 of 2     C21H20O12  C15H10O7
       2  C27H30O16    610.153385      +1.17   13  30.16   7.68  2 of 2     C21H20O12  C15H10O7

    Rejected           Mass  Error/ppm  Why
    C26H24N7O11  610.153380      +1.18  parity: the valences add up to 171, which is odd
    """)
}

test "--rank-isotopes puts rutin first on the example table, as in the README" with scenarios {
  arguments = "610.1541 464.0955 302.0427 -t 2ppm --isotopes 184000,55500,14200"
  plain = run_on(chnops_csv, arguments).stdout.split_text("\n\n").list()
  ranking = """
    Rank  Formula            Mass  Error/ppm  DBE  M+1/%  M+2/%  Miss  Fragments  464.0955   302.0427
       1  C27H30O16    610.153385      +1.17   13  30.16   7.68  0.05  2 of 2     C21H20O12  C15H10O7
       2  C28H26N4O12  610.154722      -1.02   18  32.50   7.58  2.48  2 of 2     C21H20O12  C15H10O7
    """
  expect run_on(chnops_csv, "{arguments} --rank-isotopes")
    == CommandResult { exit_code: 0, stdout: "{plain[0]}\n\n{ranking}\n\n{plain[2]}" }
}

test "a miss is of M+1 alone if M+2 is left off" with scenarios {
  arguments = "194.08 -t 3ppm --isotopes 100,10.3 --rank-isotopes"
  expect_report(caffeine_csv, arguments, 0, """
    Mass 194.08 Da, within 3 ppm: 2 formulas kept, 0 rejected.
    Isotope M+1 10.30%, within 1.03 points.

    Rank  Formula          Mass  Error/ppm  DBE  M+1/%  Miss
       1  C8H10N4O2  194.080376      -1.94    6  10.31  0.01
       2  C8H18OS2   194.079908      +0.48    0  10.48  0.18
    """)
}

test "misses that are printed the same are still told apart" with scenarios {
  rows = "A,20,2,0,2,0.999,0\nD,20.002,2,0,2,1.001,0"
  expect_report(table_of(rows), "40 -t 0.01Da --isotopes 300,6.000001 --rank-isotopes", 0, """
    Mass 40 Da, within 0.01 Da: 3 formulas kept, 0 rejected.
    Isotope M+1 2.00%, within 0.50 points.

    Rank  Formula       Mass  Error/ppm  DBE  M+1/%  Miss
       1  AD       40.002000     -50.00    1   2.00  0.00
       2  D2       40.004000    -100.00    1   2.00  0.00
       3  A2       40.000000       0.00    1   2.00  0.00
    """)
}

test "formulas with equal misses are in order of error, whether above or below" with scenarios {
  rows = """
    A,40.002,2,0,1,2.125,0
    D,39.999,2,0,1,1.875,0
    E,40.001,2,0,1,2.125,0
    G,40.003,2,0,1,2.1,0
    """
  arguments = "40 -t 0.01Da --isotopes 100,2 --skip partners --skip connected --rank-isotopes"
  expect_report(table_of(rows), arguments, 0, """
    Mass 40 Da, within 0.01 Da: 4 formulas kept, 0 rejected.
    Isotope M+1 2.00%, within 0.50 points.

    Rank  Formula       Mass  Error/ppm  DBE  M+1/%  Miss
       1  G        40.003000     -75.00    1   2.10  0.10
       2  D        39.999000     +25.00    1   1.88  0.12
       3  E        40.001000     -25.00    1   2.12  0.12
       4  A        40.002000     -50.00    1   2.12  0.12
    """)
}

test "a miss adds both distances, and doesn't reorder the rejected formulas" with scenarios {
  rows = """
    A,40,2,0,1,2.3,0.7
    D,40.001,2,0,1,2,1.4
    E,40.002,2,0,1,9,1
    G,40.003,2,0,1,2.6,1
    """
  arguments = "40 -t 0.01Da --isotopes 100,2,1 --skip partners --rank-isotopes"
  expect_report(table_of(rows), arguments, 0, """
    Mass 40 Da, within 0.01 Da: 2 formulas kept, 2 rejected.
    Isotope M+1 2.00%, within 0.50 points.
    Isotope M+2 1.00%, within 0.50 points.

    Rank  Formula       Mass  Error/ppm  DBE  M+1/%  M+2/%  Miss
       1  D        40.001000     -25.00    1   2.00   1.40  0.40
       2  A        40.000000       0.00    1   2.30   0.70  0.60

    Rejected       Mass  Error/ppm  Why
    E         40.002000     -50.00  isotopes: M+1 would be 9.00%, not 2.00%
    G         40.003000     -75.00  isotopes: M+1 would be 2.60%, not 2.00%
    """)
}

test "a smaller miss doesn't outrank more fragments" with scenarios {
  rows = "A,20,2,0,2,1,0\nD,20.002,2,0,2,1.1,0"
  arguments = "40 20 -t 0.01Da --fragment-tolerance 0Da --isotopes 100,2.2 --rank-isotopes"
  expect_report(table_of(rows), arguments, 0, """
    Mass 40 Da, within 0.01 Da: 3 formulas kept, 0 rejected.
    Fragment 20 Da, within 0 Da: 1 formula.
    Isotope M+1 2.20%, within 0.50 points.

    Rank  Formula       Mass  Error/ppm  DBE  M+1/%  Miss  Fragments  20
       1  AD       40.002000     -50.00    1   2.10  0.10  1 of 1     A
       2  A2       40.000000       0.00    1   2.00  0.20  1 of 1     A
       3  D2       40.004000    -100.00    1   2.20  0.00  0 of 1     -
    """)
}

test "one more fragment outranks a much smaller miss" with scenarios {
  arguments =
    "610.1541 464.0955 302.0427 85.0528 -t 2ppm --isotopes 184000,55500,14200 --rank-isotopes"
  expect_report(rutin_csv, arguments, 0, """
    Mass 610.1541 Da, within 2 ppm: 2 formulas kept, 1 rejected.
    Fragment 464.0955 Da, within 2 ppm: 5 formulas.
    Fragment 302.0427 Da, within 2 ppm: 3 formulas.
    Fragment 85.0528 Da, within 2 ppm: 1 formula.
    Isotope M+1 30.16%, within 3.02 points.
    Isotope M+2 7.72%, within 0.77 points.

    Rank  Formula            Mass  Error/ppm  DBE  M+1/%  M+2/%  Miss  Fragments  464.0955   302.0427  85.0528
       1  C28H26N4O12  610.154722      -1.02   18  32.50   7.58  2.48  3 of 3     C21H20O12  C15H10O7  C4H7NO
       2  C27H30O16    610.153385      +1.17   13  30.16   7.68  0.05  2 of 3     C21H20O12  C15H10O7  -

    Rejected           Mass  Error/ppm  Why
    C26H24N7O11  610.153380      +1.18  parity: the valences add up to 171, which is odd
    """)
}
