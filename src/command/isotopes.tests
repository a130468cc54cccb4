// How isotope peaks reject formulas.
import server/scenarios
import ../main { expect_report, run_on }
import ../samples { chnops_csv, table_of }

const chno_csv = table_of("""
  C,12,4,1,80,1.0816,0
  H,1.00782503223,1,0,160,0.0115,0
  N,14.00307400443,3,0,10,0.3653,0
  O,15.99491461957,2,0,30,0.0381,0.2055
  """)

const co_csv = table_of("C,12,4,1,2,1,0\nO,16,2,0,2,0.5,0.25")

test "isotope peaks tell quercetin from a formula with the same fragments" with scenarios {
  arguments = "302.0433 284.0321 152.011 -t 5ppm --isotopes 184000,30200,5100"
  expect_report(chno_csv, arguments, 0, """
    Mass 302.0433 Da, within 5 ppm: 1 formula kept, 8 rejected.
    Fragment 284.0321 Da, within 5 ppm: 10 formulas.
    Fragment 152.011 Da, within 5 ppm: 1 formula.
    Isotope M+1 16.41%, within 1.64 points.
    Isotope M+2 2.77%, within 0.50 points.

    Rank  Formula         Mass  Error/ppm  DBE  M+1/%  M+2/%  Fragments  284.0321  152.011
       1  C15H10O7  302.042653      +2.14   11  16.61   2.73  2 of 2     C15H8O6   C7H4O4

    Rejected          Mass  Error/ppm  Why
    C16H6N4O3   302.043990      -2.28  isotopes: M+1 would be 18.95%, not 16.41%
    CH12N5O13   302.043160      +0.46  parity: the valences add up to 57, which is odd
                                       connected: 31 atoms need 30 bonds but can form 28
    C3H133N6O3  302.043917      -2.04  parity: the valences add up to 169, which is odd
                                       connected: 145 atoms need 144 bonds but can form 84
    C14H4N7O2   302.042647      +2.16  parity: the valences add up to 85, which is odd
    C2H137N2O7  302.042580      +2.38  parity: the valences add up to 165, which is odd
                                       connected: 148 atoms need 147 bonds but can form 82
    CH131N9O2   302.042575      +2.40  connected: 143 atoms need 142 bonds but can form 83
    C2H8N9O9    302.044498      -3.97  parity: the valences add up to 61, which is odd
    C3H14N2O14  302.044503      -3.98  connected: 33 atoms need 32 bonds but can form 30
    """)
}

test "the example table's isotopes leave two formulas for rutin, as in the README" with scenarios {
  arguments = "610.1541 464.0955 302.0427 -t 2ppm"
  expect run_on(chnops_csv, arguments).stdout.contains("\n  11  C27H30O16 ")

  result = run_on(chnops_csv, "{arguments} --isotopes 184000,55500,14200")
  expect result.exit_code == 0 and result.stdout.starts_with("""
    Mass 610.1541 Da, within 2 ppm: 2 formulas kept, 98 rejected.
    Fragment 464.0955 Da, within 2 ppm: 62 formulas.
    Fragment 302.0427 Da, within 2 ppm: 17 formulas.
    Isotope M+1 30.16%, within 3.02 points.
    Isotope M+2 7.72%, within 0.77 points.

    Rank  Formula            Mass  Error/ppm  DBE  M+1/%  M+2/%  Fragments  464.0955   302.0427
       1  C28H26N4O12  610.154722      -1.02   18  32.50   7.58  2 of 2     C21H20O12  C15H10O7
       2  C27H30O16    610.153385      +1.17   13  30.16   7.68  2 of 2     C21H20O12  C15H10O7

    Rejected               Mass  Error/ppm  Why
    C20H30N6O14S     610.154071      +0.05  isotopes: M+1 would be 25.49%, not 30.16%
                                            isotopes: M+2 would be 10.48%, not 7.72%
    C25H28N10O3P2S   610.154180      -0.13  isotopes: M+2 would be 10.03%, not 7.72%
    """)
}

test "M+2 isn't checked or shown if it's left off" with scenarios {
  expect_report(chno_csv, "194.0804 -t 10ppm --isotopes 100,10.1", 0, """
    Mass 194.0804 Da, within 10 ppm: 1 formula kept, 3 rejected.
    Isotope M+1 10.10%, within 1.01 points.

    Rank  Formula          Mass  Error/ppm  DBE  M+1/%
       1  C8H10N4O2  194.080376      +0.13    6  10.31

    Rejected         Mass  Error/ppm  Why
    C10H12NO3  194.081718      -6.79  parity: the valences add up to 61, which is odd
    C7H14O6    194.079038      +7.02  isotopes: M+1 would be 7.96%, not 10.10%
    C6H8N7O    194.079033      +7.04  parity: the valences add up to 55, which is odd
    """)
}

test "each peak that doesn't fit has a line, and then too few fragments do" with scenarios {
  rows = """
    C,12,4,1,80,1.0816,0
    H,1.00782503223,1,0,160,0.0115,0
    O,15.99491461957,2,0,30,0.0381,0.2055
    Cl,34.968852682,1,0,2,0,31.9958
    """
  options = "--fragment-tolerance 10ppm --min-fragments 2 --isotopes 100,6.5,33"
  expect_report(table_of(rows), "128.0029 93.034 65.0391 -t 0.01Da {options}", 0, """
    Mass 128.0029 Da, within 0.01 Da: 1 formula kept, 2 rejected.
    Fragment 93.034 Da, within 10 ppm: 1 formula.
    Fragment 65.0391 Da, within 10 ppm: 1 formula.
    Isotope M+1 6.50%, within 0.65 points.
    Isotope M+2 33.00%, within 3.30 points.

    Rank  Formula        Mass  Error/ppm  DBE  M+1/%  M+2/%  Fragments  93.034  65.0391
       1  C6H5ClO  128.002892      +0.06    4   6.59  32.38  2 of 2     C6H5O   C5H5

    Rejected        Mass  Error/ppm  Why
    CH4O7     127.995702     +56.23  isotopes: M+1 would be 1.39%, not 6.50%
                                     isotopes: M+2 would be 1.44%, not 33.00%
                                     min-fragments: has 0 of the 2 required
                                       lacks 93.034: its closest formula, C6H5O, needs 1 more H, 5 more C
                                       lacks 65.0391: its closest formula, C5H5, needs 1 more H, 4 more C
    C5H4O4    128.010959     -62.96  isotopes: M+1 would be 5.61%, not 6.50%
                                     isotopes: M+2 would be 0.95%, not 33.00%
                                     min-fragments: has 0 of the 2 required
                                       lacks 93.034: its closest formula, C6H5O, needs 1 more H, 1 more C
                                       lacks 65.0391: its closest formula, C5H5, needs 1 more H
    """)
}

test "a prediction on the edge fits" with scenarios {
  options = "--isotopes 3,0.075,0.015375 --isotope-tolerance 20 --isotope-floor 0"
  expect_report(co_csv, "44 -t 0Da {options}", 0, """
    Mass 44 Da, within 0 Da: 1 formula kept, 0 rejected.
    Isotope M+1 2.50%, within 0.50 points.
    Isotope M+2 0.51%, within 0.10 points.

    Rank  Formula       Mass  Error/ppm  DBE  M+1/%  M+2/%
       1  CO2      44.000000       0.00    2   2.00   0.51
    """)
}

test "a prediction just past the edge doesn't, though it's printed the same" with scenarios {
  arguments = "44 -t 0Da --isotopes 100,2.500001,0.0125 --isotope-tolerance 0"
  expect_report(co_csv, arguments, 0, """
    Mass 44 Da, within 0 Da: 0 formulas kept, 1 rejected.
    Isotope M+1 2.50%, within 0.50 points.
    Isotope M+2 0.01%, within 0.50 points.

    Rejected       Mass  Error/ppm  Why
    CO2       44.000000       0.00  isotopes: M+1 would be 2.00%, not 2.50%
    """)
}

test "without --isotopes, its columns and options are ignored" with scenarios {
  options = each("", "--isotope-tolerance 0 --isotope-floor 0")
  rows = "C,12,4,1,2,n/a,\nO,16,2,0,2,0.5,0.25"
  expect_report(table_of(rows), "44 -t 0Da {options}", 0, """
    Mass 44 Da, within 0 Da: 1 formula kept, 0 rejected.

    Rank  Formula       Mass  Error/ppm  DBE
       1  CO2      44.000000       0.00    2
    """)
}
