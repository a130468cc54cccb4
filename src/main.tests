// These tests run the real main on a simulated machine.
import server/scenarios { CommandResult, run_command, start_command, write_file }
import ./model { Case, StepLimit }
import ./model_report
import ./samples { chnops_csv, isotope_header, ten_elements_csv }

// The table is in the file t.csv.
fn with_table(table: [u8], scene: fn()) {
  scenarios.run(main, autostart: false, () => {
    write_file("t.csv", table)
    scene()
  })
}

fn run_on(table: [u8], arguments: Str) -> CommandResult {
  var result: CommandResult? = none
  with_table(table, () => { result = run_command("-e t.csv {arguments}") })
  result else never
}

fn expect_report(table: [u8], arguments: Str, exit_code: u8, lines: Str) {
  expect run_on(table, arguments) == CommandResult { exit_code, stdout: "{lines}\n" }
}

fn refusal(message: Str) -> CommandResult {
  CommandResult { exit_code: 2, stderr: "formulas: {message}\n" }
}

fn table_of(rows: Str) -> Text { "{isotope_header}{rows}\n" }

test "lists the formulas that fit, closest first, and explains each rejection" with scenarios {
  expect_report(chnops_csv, "194.0804 -t 3ppm", 0, """
    Mass 194.0804 Da, within 3 ppm: 2 formulas kept, 2 rejected.

    Rank  Formula          Mass  Error/ppm  DBE
       1  C8H10N4O2  194.080376      +0.13    6
       2  C8H18OS2   194.079908      +2.54    0

    Rejected          Mass  Error/ppm  Why
    C4H21NOPS2  194.080219      +0.93  parity: the valences add up to 49, which is odd
                                       connected: 30 atoms need 29 bonds but can form 24
    C4H13N5O2P  194.080687      -1.48  parity: the valences add up to 51, which is odd
    """)
}

test "the user chooses the bonding checks" with scenarios {
  checks = "--skip parity --skip connected --min-dbe 1 --max-dbe 5"
  expect_report(chnops_csv, "194.0804 -t 3ppm {checks}", 0, """
    Mass 194.0804 Da, within 3 ppm: 1 formula kept, 3 rejected.

    Rank  Formula           Mass  Error/ppm  DBE
       1  C4H13N5O2P  194.080687      -1.48  1.5

    Rejected          Mass  Error/ppm  Why
    C8H10N4O2   194.080376      +0.13  max-dbe: 6 is above 5
    C4H21NOPS2  194.080219      +0.93  min-dbe: -4.5 is below 1
    C8H18OS2    194.079908      +2.54  min-dbe: 0 is below 1
    """)
  expect_report(chnops_csv, "14.01565 -t 1ppm", 0, """
    Mass 14.01565 Da, within 1 ppm: 0 formulas kept, 1 rejected.

    Rejected       Mass  Error/ppm  Why
    CH2       14.015650       0.00  partners: one atom has valence 4 and the rest add up to 2
    """)
}

fn lists_caffeine(arguments: Str) -> Bool {
  result = run_on(chnops_csv, arguments)
  expect result.exit_code == 0
  result.stdout.contains(" C8H10N4O2 ")
}

test "the last decimal place that's typed decides whether a formula fits" with scenarios {
  expect lists_caffeine("194.080375579160 -t 0Da")
  expect not lists_caffeine("194.080375579161 -t 0Da")
  expect lists_caffeine("194.08 -t 0.000375579160Da")
  expect not lists_caffeine("194.08 -t 0.000375579159Da")
  expect lists_caffeine("194.08 -t 1.935178ppm")
  expect not lists_caffeine("194.08 -t 1.935177ppm")
  expect run_on(chnops_csv, "194.0803755791601 -t 0Da")
    == refusal("MASS has to be a number with at most 12 decimal places (see --help)")
}

test "says so if nothing fits" with scenarios {
  expect_report(chnops_csv, "12.5 -t 0.1Da", 0, """
    Mass 12.5 Da, within 0.1 Da: 0 formulas kept, 0 rejected.
    """)
}

test "says so if the search was cut short" with scenarios {
  expect_report(chnops_csv, "194.0804 -t 2ppm --max-formulas 1", 1, """
    Mass 194.0804 Da, within 2 ppm: 1 formula kept, 0 rejected.
    CUT SHORT at --max-formulas 1: better formulas may be missing.

    Rank  Formula          Mass  Error/ppm  DBE
       1  C8H10N4O2  194.080376      +0.13    6
    """)
  expect_report(chnops_csv, "194.0804 -t 2ppm --max-steps 3", 1, """
    Mass 194.0804 Da, within 2 ppm: 0 formulas kept, 0 rejected.
    CUT SHORT at --max-steps 3: better formulas may be missing.
    """)
}

test "fragments outrank a closer mass, and one that's repeated counts once" with scenarios {
  expect_report(chnops_csv, "194.08 137.0589 109.064 50.5 137.05890 -t 3ppm", 0, """
    Mass 194.08 Da, within 3 ppm: 2 formulas kept, 1 rejected.
    Fragment 137.0589 Da, within 3 ppm: 3 formulas.
    Fragment 109.064 Da, within 3 ppm: 2 formulas.
    Fragment 50.5 Da, within 3 ppm: 0 formulas.

    Rank  Formula          Mass  Error/ppm  DBE  Fragments  137.0589  109.064  50.5
       1  C8H10N4O2  194.080376      -1.94    6  2 of 3     C6H7N3O   C5H7N3   -
       2  C8H18OS2   194.079908      +0.48    0  0 of 3     -         -        -

    Rejected          Mass  Error/ppm  Why
    C4H21NOPS2  194.080219      -1.13  parity: the valences add up to 49, which is odd
                                       connected: 30 atoms need 29 bonds but can form 24
    """)
}

test "a fragment whose search was cut short is reported, and rejects nothing" with scenarios {
  options = "--fragment-tolerance 0.01Da --max-formulas 4 --min-fragments {each(0, 1)}"
  expect_report(chnops_csv, "194.08 137.0589 -t 1ppm {options}", 1, """
    Mass 194.08 Da, within 1 ppm: 1 formula kept, 0 rejected.
    Fragment 137.0589 Da, within 0.01 Da: 4 formulas.
    CUT SHORT at --max-formulas 4: a formula marked ? may contain this fragment.

    Rank  Formula         Mass  Error/ppm  DBE  Fragments  137.0589
       1  C8H18OS2  194.079908      +0.48    0  0 of 1     ?
    """)
}

test "says so if only a fragment's search runs out of steps" with scenarios {
  options = "-t 1ppm --fragment-tolerance 0.05Da --max-steps 100"
  expect_report(chnops_csv, "194.08 137.0589 50.5 {options} --min-fragments {each(0, 1)}", 1, """
    Mass 194.08 Da, within 1 ppm: 1 formula kept, 0 rejected.
    Fragment 137.0589 Da, within 0.05 Da: 11 formulas.
    CUT SHORT at --max-steps 100: a formula marked ? may contain this fragment.
    Fragment 50.5 Da, within 0.05 Da: 0 formulas.

    Rank  Formula         Mass  Error/ppm  DBE  Fragments  137.0589  50.5
       1  C8H18OS2  194.079908      +0.48    0  0 of 2     ?         -
    """)
}

test "an unknown fragment isn't given as a reason for a rejection" with scenarios {
  options = "--fragment-tolerance 0.01Da --max-formulas 4 --min-fragments 2"
  expect_report(chnops_csv, "194.08 137.0589 50.5 -t 1ppm {options}", 1, """
    Mass 194.08 Da, within 1 ppm: 0 formulas kept, 1 rejected.
    Fragment 137.0589 Da, within 0.01 Da: 4 formulas.
    CUT SHORT at --max-formulas 4: a formula marked ? may contain this fragment.
    Fragment 50.5 Da, within 0.01 Da: 0 formulas.

    Rejected        Mass  Error/ppm  Why
    C8H18OS2  194.079908      +0.48  min-fragments: has 0 of the 2 required
                                       lacks 50.5: no formula has that mass
    """)
}

test "a formula with too few fragments is rejected, with what it lacks" with scenarios {
  expect_report(chnops_csv, "194.08 137.0589 109.064 50.5 -t 3ppm --min-fragments 2", 0, """
    Mass 194.08 Da, within 3 ppm: 1 formula kept, 2 rejected.
    Fragment 137.0589 Da, within 3 ppm: 3 formulas.
    Fragment 109.064 Da, within 3 ppm: 2 formulas.
    Fragment 50.5 Da, within 3 ppm: 0 formulas.

    Rank  Formula          Mass  Error/ppm  DBE  Fragments  137.0589  109.064  50.5
       1  C8H10N4O2  194.080376      -1.94    6  2 of 3     C6H7N3O   C5H7N3   -

    Rejected          Mass  Error/ppm  Why
    C8H18OS2    194.079908      +0.48  min-fragments: has 0 of the 2 required
                                         lacks 137.0589: its closest formula, C6H7N3O, needs 3 more N
                                         lacks 109.064: its closest formula, C5H7N3, needs 3 more N
                                         lacks 50.5: no formula has that mass
    C4H21NOPS2  194.080219      -1.13  parity: the valences add up to 49, which is odd
                                       connected: 30 atoms need 29 bonds but can form 24
    """)
}

test "exits with 3, and says nothing, if the reader has gone" with scenarios {
  with_table(chnops_csv, () => {
    tool = start_command("-e t.csv 194.0804 -t 3ppm {each("", "--max-steps 3", "--help")}")
    tool.close_output()
    expect tool.wait_for_exit(1s) == 3
    expect tool.stderr() == ""
  })
}

test "--help lists the options" with scenarios {
  result = run_on(chnops_csv, each("-h", "--help"))
  expect result.exit_code == 0 and result.stderr == ""
  expect result.stdout.starts_with("usage: formulas [options] MASS [FRAGMENT...]\n")
  expect result.stdout.contains("\n  --rank-isotopes ")
  expect result.stdout.ends_with("(1000000000 by default)\n  -h, --help\n")
}

test "bad input is refused" with scenarios {
  expect run_on("symbol,mass,valence,min,max\nC,12,4,5,1\n", "16 -t 5ppm")
    == refusal("t.csv: min is above max, on line 2")
  expect run_on(chnops_csv, "16 -t 5ppm -e missing.csv")
    == refusal("missing.csv: no such file or folder")
  expect run_on(chnops_csv, "16 -t 5ppm --min-dbe 3 --max-dbe 2")
    == refusal("--min-dbe is above --max-dbe (see --help)")
  expect run_on(chnops_csv, "16 12 12.0 -t 5ppm --min-fragments 2")
    == refusal("--min-fragments is above the number of fragments (see --help)")
  expect run_on(chnops_csv, "0 -t 5ppm")
    == refusal("MASS: must be above 0 and at most 1,000,000 (see --help)")
  expect run_on(chnops_csv, "16 -t 5")
    == refusal("--tolerance must be a number and a unit, such as 5ppm or 0.002Da (see --help)")
}

const chno_csv = table_of("""
  C,12,4,1,80,1.0816,0
  H,1.00782503223,1,0,160,0.0115,0
  N,14.00307400443,3,0,10,0.3653,0
  O,15.99491461957,2,0,30,0.0381,0.2055
  """)
const co_csv = table_of("C,12,4,1,2,1,0\nO,16,2,0,2,0.5,0.25")

test "isotope peaks tell quercetin from a formula with the same fragments" with scenarios {
  arguments = "302.0433 284.0321 152.011 -t 5ppm --isotopes 184000,30200,5100"
  expect_report(chno_csv, arguments, 0, """
    Mass 302.0433 Da, within 5 ppm: 1 formula kept, 8 rejected.
    Fragment 284.0321 Da, within 5 ppm: 10 formulas.
    Fragment 152.011 Da, within 5 ppm: 1 formula.
    Isotope M+1 16.41%, within 1.64 points.
    Isotope M+2 2.77%, within 0.50 points.

    Rank  Formula         Mass  Error/ppm  DBE  M+1/%  M+2/%  Fragments  284.0321  152.011
       1  C15H10O7  302.042653      +2.14   11  16.61   2.73  2 of 2     C15H8O6   C7H4O4

    Rejected          Mass  Error/ppm  Why
    C16H6N4O3   302.043990      -2.28  isotopes: M+1 would be 18.95%, not 16.41%
    CH12N5O13   302.043160      +0.46  parity: the valences add up to 57, which is odd
                                       connected: 31 atoms need 30 bonds but can form 28
    C3H133N6O3  302.043917      -2.04  parity: the valences add up to 169, which is odd
                                       connected: 145 atoms need 144 bonds but can form 84
    C14H4N7O2   302.042647      +2.16  parity: the valences add up to 85, which is odd
    C2H137N2O7  302.042580      +2.38  parity: the valences add up to 165, which is odd
                                       connected: 148 atoms need 147 bonds but can form 82
    CH131N9O2   302.042575      +2.40  connected: 143 atoms need 142 bonds but can form 83
    C2H8N9O9    302.044498      -3.97  parity: the valences add up to 61, which is odd
    C3H14N2O14  302.044503      -3.98  connected: 33 atoms need 32 bonds but can form 30
    """)
}

test "the example table's isotopes leave two formulas for rutin, as in the README" with scenarios {
  arguments = "610.1541 464.0955 302.0427 -t 2ppm"
  expect run_on(chnops_csv, arguments).stdout.contains("\n  11  C27H30O16 ")

  result = run_on(chnops_csv, "{arguments} --isotopes 184000,55500,14200")
  expect result.exit_code == 0 and result.stdout.starts_with("""
    Mass 610.1541 Da, within 2 ppm: 2 formulas kept, 98 rejected.
    Fragment 464.0955 Da, within 2 ppm: 62 formulas.
    Fragment 302.0427 Da, within 2 ppm: 17 formulas.
    Isotope M+1 30.16%, within 3.02 points.
    Isotope M+2 7.72%, within 0.77 points.

    Rank  Formula            Mass  Error/ppm  DBE  M+1/%  M+2/%  Fragments  464.0955   302.0427
       1  C28H26N4O12  610.154722      -1.02   18  32.50   7.58  2 of 2     C21H20O12  C15H10O7
       2  C27H30O16    610.153385      +1.17   13  30.16   7.68  2 of 2     C21H20O12  C15H10O7

    Rejected               Mass  Error/ppm  Why
    C20H30N6O14S     610.154071      +0.05  isotopes: M+1 would be 25.49%, not 30.16%
                                            isotopes: M+2 would be 10.48%, not 7.72%
    C25H28N10O3P2S   610.154180      -0.13  isotopes: M+2 would be 10.03%, not 7.72%
    """)
}

test "--rank-isotopes puts rutin first on the example table, as in the README" with scenarios {
  arguments = "610.1541 464.0955 302.0427 -t 2ppm --isotopes 184000,55500,14200"
  plain = run_on(chnops_csv, arguments).stdout.split_text("\n\n").list()
  ranking = """
    Rank  Formula            Mass  Error/ppm  DBE  M+1/%  M+2/%  Miss  Fragments  464.0955   302.0427
       1  C27H30O16    610.153385      +1.17   13  30.16   7.68  0.05  2 of 2     C21H20O12  C15H10O7
       2  C28H26N4O12  610.154722      -1.02   18  32.50   7.58  2.48  2 of 2     C21H20O12  C15H10O7
    """
  expect run_on(chnops_csv, "{arguments} --rank-isotopes")
    == CommandResult { exit_code: 0, stdout: "{plain[0]}\n\n{ranking}\n\n{plain[2]}" }
}

test "M+2 isn't checked or shown if it's left off" with scenarios {
  expect_report(chno_csv, "194.0804 -t 10ppm --isotopes 100,10.1", 0, """
    Mass 194.0804 Da, within 10 ppm: 1 formula kept, 3 rejected.
    Isotope M+1 10.10%, within 1.01 points.

    Rank  Formula          Mass  Error/ppm  DBE  M+1/%
       1  C8H10N4O2  194.080376      +0.13    6  10.31

    Rejected         Mass  Error/ppm  Why
    C10H12NO3  194.081718      -6.79  parity: the valences add up to 61, which is odd
    C7H14O6    194.079038      +7.02  isotopes: M+1 would be 7.96%, not 10.10%
    C6H8N7O    194.079033      +7.04  parity: the valences add up to 55, which is odd
    """)
}

test "each peak that doesn't fit has a line, and then too few fragments do" with scenarios {
  rows = """
    C,12,4,1,80,1.0816,0
    H,1.00782503223,1,0,160,0.0115,0
    O,15.99491461957,2,0,30,0.0381,0.2055
    Cl,34.968852682,1,0,2,0,31.9958
    """
  options = "--fragment-tolerance 10ppm --min-fragments 2 --isotopes 100,6.5,33"
  expect_report(table_of(rows), "128.0029 93.034 65.0391 -t 0.01Da {options}", 0, """
    Mass 128.0029 Da, within 0.01 Da: 1 formula kept, 2 rejected.
    Fragment 93.034 Da, within 10 ppm: 1 formula.
    Fragment 65.0391 Da, within 10 ppm: 1 formula.
    Isotope M+1 6.50%, within 0.65 points.
    Isotope M+2 33.00%, within 3.30 points.

    Rank  Formula        Mass  Error/ppm  DBE  M+1/%  M+2/%  Fragments  93.034  65.0391
       1  C6H5ClO  128.002892      +0.06    4   6.59  32.38  2 of 2     C6H5O   C5H5

    Rejected        Mass  Error/ppm  Why
    CH4O7     127.995702     +56.23  isotopes: M+1 would be 1.39%, not 6.50%
                                     isotopes: M+2 would be 1.44%, not 33.00%
                                     min-fragments: has 0 of the 2 required
                                       lacks 93.034: its closest formula, C6H5O, needs 1 more H, 5 more C
                                       lacks 65.0391: its closest formula, C5H5, needs 1 more H, 4 more C
    C5H4O4    128.010959     -62.96  isotopes: M+1 would be 5.61%, not 6.50%
                                     isotopes: M+2 would be 0.95%, not 33.00%
                                     min-fragments: has 0 of the 2 required
                                       lacks 93.034: its closest formula, C6H5O, needs 1 more H, 1 more C
                                       lacks 65.0391: its closest formula, C5H5, needs 1 more H
    """)
}

test "a prediction on the edge fits" with scenarios {
  options = "--isotopes 3,0.075,0.015375 --isotope-tolerance 20 --isotope-floor 0"
  expect_report(co_csv, "44 -t 0Da {options}", 0, """
    Mass 44 Da, within 0 Da: 1 formula kept, 0 rejected.
    Isotope M+1 2.50%, within 0.50 points.
    Isotope M+2 0.51%, within 0.10 points.

    Rank  Formula       Mass  Error/ppm  DBE  M+1/%  M+2/%
       1  CO2      44.000000       0.00    2   2.00   0.51
    """)
}

test "a prediction just past the edge doesn't, though it's printed the same" with scenarios {
  arguments = "44 -t 0Da --isotopes 100,2.500001,0.0125 --isotope-tolerance 0"
  expect_report(co_csv, arguments, 0, """
    Mass 44 Da, within 0 Da: 0 formulas kept, 1 rejected.
    Isotope M+1 2.50%, within 0.50 points.
    Isotope M+2 0.01%, within 0.50 points.

    Rejected       Mass  Error/ppm  Why
    CO2       44.000000       0.00  isotopes: M+1 would be 2.00%, not 2.50%
    """)
}

test "without --isotopes, its columns and options are ignored" with scenarios {
  options = each("", "--isotope-tolerance 0 --isotope-floor 0")
  rows = "C,12,4,1,2,n/a,\nO,16,2,0,2,0.5,0.25"
  expect_report(table_of(rows), "44 -t 0Da {options}", 0, """
    Mass 44 Da, within 0 Da: 1 formula kept, 0 rejected.

    Rank  Formula       Mass  Error/ppm  DBE
       1  CO2      44.000000       0.00    2
    """)
}

test "bad isotope input is refused, by the name of its option or column" with scenarios {
  table = table_of("C,12,4,1,2,1,0\nO,16,2,0,2,0.5,")
  expect run_on(table, "44 -t 0Da --isotopes {each("100,2,0.5", "100,2")}") == refusal(
    "t.csv: plus2: is empty, but must be a number with at most 6 decimal places, on line 3"
  )
  for heights in ["0,2,0.5", "-1,2", "100", "100,2,1,0", "100,2.0000001", "1000000000001,2"] {
    expect run_on(chnops_csv, "44 -t 0Da --isotopes {heights}") == refusal(
      "--isotopes must be two or three heights, such as 100,16.4,2.8, each from 0 to 10^12"
        + " with at most 6 decimal places, and the first above 0 (see --help)"
    )
  }

  for option in ["--isotope-tolerance", "--isotope-floor"] {
    for start in ["44 -t 0Da", "44 -t 0Da --isotopes 100,2"] {
      out_of_range = "{option}: must be from 0 to 100 (see --help)"
      expect run_on(chnops_csv, "{start} {option} -0.000001") == refusal(out_of_range)
      expect run_on(chnops_csv, "{start} {option} 100.000001") == refusal(out_of_range)
      expect run_on(chnops_csv, "{start} {option} 0.0000001")
        == refusal("{option} has to be a number with at most 6 decimal places (see --help)")
    }
  }
}

const rutin_csv = table_of("""
  C,12,4,20,35,1.0816,0
  H,1.00782503223,1,0,60,0.0115,0
  N,14.00307400443,3,0,8,0.3653,0
  O,15.99491461957,2,0,20,0.0381,0.2055
  """)

test "--rank-isotopes puts the smaller miss first" with scenarios {
  arguments = "610.1541 464.0955 302.0427 -t 2ppm --isotopes 184000,55500,14200 --rank-isotopes"
  expect_report(rutin_csv, arguments, 0, """
    Mass 610.1541 Da, within 2 ppm: 2 formulas kept, 1 rejected.
    Fragment 464.0955 Da, within 2 ppm: 5 formulas.
    Fragment 302.0427 Da, within 2 ppm: 3 formulas.
    Isotope M+1 30.16%, within 3.02 points.
    Isotope M+2 7.72%, within 0.77 points.

    Rank  Formula            Mass  Error/ppm  DBE  M+1/%  M+2/%  Miss  Fragments  464.0955   302.0427
       1  C27H30O16    610.153385      +1.17   13  30.16   7.68  0.05  2 of 2     C21H20O12  C15H10O7
       2  C28H26N4O12  610.154722      -1.02   18  32.50   7.58  2.48  2 of 2     C21H20O12  C15H10O7

    Rejected           Mass  Error/ppm  Why
    C26H24N7O11  610.153380      +1.18  parity: the valences add up to 171, which is odd
    """)
}

test "without --rank-isotopes, the closer mass is first and no miss is shown" with scenarios {
  arguments = "610.1541 464.0955 302.0427 -t 2ppm --isotopes 184000,55500,14200"
  expect_report(rutin_csv, arguments, 0, """
    Mass 610.1541 Da, within 2 ppm: 2 formulas kept, 1 rejected.
    Fragment 464.0955 Da, within 2 ppm: 5 formulas.
    Fragment 302.0427 Da, within 2 ppm: 3 formulas.
    Isotope M+1 30.16%, within 3.02 points.
    Isotope M+2 7.72%, within 0.77 points.

    Rank  Formula            Mass  Error/ppm  DBE  M+1/%  M+2/%  Fragments  464.0955   302.0427
       1  C28H26N4O12  610.154722      -1.02   18  32.50   7.58  2 of 2     C21H20O12  C15H10O7
       2  C27H30O16    610.153385      +1.17   13  30.16   7.68  2 of 2     C21H20O12  C15H10O7

    Rejected           Mass  Error/ppm  Why
    C26H24N7O11  610.153380      +1.18  parity: the valences add up to 171, which is odd
    """)
}

const caffeine_csv = table_of("""
  C,12,4,5,20,1.0816,0
  H,1.00782503223,1,0,40,0.0115,0
  N,14.00307400443,3,0,4,0.3653,0
  O,15.99491461957,2,0,6,0.0381,0.2055
  S,31.9720711744,2,0,2,0.7896,4.4742
  """)

test "a miss is of M+1 alone if M+2 is left off" with scenarios {
  arguments = "194.08 -t 3ppm --isotopes 100,10.3 --rank-isotopes"
  expect_report(caffeine_csv, arguments, 0, """
    Mass 194.08 Da, within 3 ppm: 2 formulas kept, 0 rejected.
    Isotope M+1 10.30%, within 1.03 points.

    Rank  Formula          Mass  Error/ppm  DBE  M+1/%  Miss
       1  C8H10N4O2  194.080376      -1.94    6  10.31  0.01
       2  C8H18OS2   194.079908      +0.48    0  10.48  0.18
    """)
}

test "misses that are printed the same are still told apart" with scenarios {
  rows = "A,20,2,0,2,0.999,0\nD,20.002,2,0,2,1.001,0"
  expect_report(table_of(rows), "40 -t 0.01Da --isotopes 300,6.000001 --rank-isotopes", 0, """
    Mass 40 Da, within 0.01 Da: 3 formulas kept, 0 rejected.
    Isotope M+1 2.00%, within 0.50 points.

    Rank  Formula       Mass  Error/ppm  DBE  M+1/%  Miss
       1  AD       40.002000     -50.00    1   2.00  0.00
       2  D2       40.004000    -100.00    1   2.00  0.00
       3  A2       40.000000       0.00    1   2.00  0.00
    """)
}

test "formulas with equal misses are in order of error, whether above or below" with scenarios {
  rows = """
    A,40.002,2,0,1,2.125,0
    D,39.999,2,0,1,1.875,0
    E,40.001,2,0,1,2.125,0
    G,40.003,2,0,1,2.1,0
    """
  arguments = "40 -t 0.01Da --isotopes 100,2 --skip partners --skip connected --rank-isotopes"
  expect_report(table_of(rows), arguments, 0, """
    Mass 40 Da, within 0.01 Da: 4 formulas kept, 0 rejected.
    Isotope M+1 2.00%, within 0.50 points.

    Rank  Formula       Mass  Error/ppm  DBE  M+1/%  Miss
       1  G        40.003000     -75.00    1   2.10  0.10
       2  D        39.999000     +25.00    1   1.88  0.12
       3  E        40.001000     -25.00    1   2.12  0.12
       4  A        40.002000     -50.00    1   2.12  0.12
    """)
}

test "a miss adds both distances, and doesn't reorder the rejected formulas" with scenarios {
  rows = """
    A,40,2,0,1,2.3,0.7
    D,40.001,2,0,1,2,1.4
    E,40.002,2,0,1,9,1
    G,40.003,2,0,1,2.6,1
    """
  arguments = "40 -t 0.01Da --isotopes 100,2,1 --skip partners --rank-isotopes"
  expect_report(table_of(rows), arguments, 0, """
    Mass 40 Da, within 0.01 Da: 2 formulas kept, 2 rejected.
    Isotope M+1 2.00%, within 0.50 points.
    Isotope M+2 1.00%, within 0.50 points.

    Rank  Formula       Mass  Error/ppm  DBE  M+1/%  M+2/%  Miss
       1  D        40.001000     -25.00    1   2.00   1.40  0.40
       2  A        40.000000       0.00    1   2.30   0.70  0.60

    Rejected       Mass  Error/ppm  Why
    E         40.002000     -50.00  isotopes: M+1 would be 9.00%, not 2.00%
    G         40.003000     -75.00  isotopes: M+1 would be 2.60%, not 2.00%
    """)
}

test "a smaller miss doesn't outrank more fragments" with scenarios {
  rows = "A,20,2,0,2,1,0\nD,20.002,2,0,2,1.1,0"
  arguments = "40 20 -t 0.01Da --fragment-tolerance 0Da --isotopes 100,2.2 --rank-isotopes"
  expect_report(table_of(rows), arguments, 0, """
    Mass 40 Da, within 0.01 Da: 3 formulas kept, 0 rejected.
    Fragment 20 Da, within 0 Da: 1 formula.
    Isotope M+1 2.20%, within 0.50 points.

    Rank  Formula       Mass  Error/ppm  DBE  M+1/%  Miss  Fragments  20
       1  AD       40.002000     -50.00    1   2.10  0.10  1 of 1     A
       2  A2       40.000000       0.00    1   2.00  0.20  1 of 1     A
       3  D2       40.004000    -100.00    1   2.20  0.00  0 of 1     -
    """)
}

test "--rank-isotopes is refused without --isotopes" with scenarios {
  expect run_on(chnops_csv, "194.08 -t 3ppm --rank-isotopes")
    == refusal("--rank-isotopes needs --isotopes (see --help)")
}

test "a peak that's read twice counts once" with scenarios {
  expect_report(chnops_csv, "194.0804 137.0589 90.0503 90.0504 -t 3ppm", 0, """
    Mass 194.0804 Da, within 3 ppm: 2 formulas kept, 2 rejected.
    Fragment 137.0589 Da, within 3 ppm: 3 formulas.
    Fragment 90.0503 Da, within 3 ppm: 1 formula.
    Fragment 90.0504 Da is left out: it's within 3 ppm of 90.0503.

    Rank  Formula          Mass  Error/ppm  DBE  Fragments  137.0589  90.0503
       1  C8H10N4O2  194.080376      +0.13    6  1 of 2     C6H7N3O   -
       2  C8H18OS2   194.079908      +2.54    0  1 of 2     -         C4H10S

    Rejected          Mass  Error/ppm  Why
    C4H21NOPS2  194.080219      +0.93  parity: the valences add up to 49, which is odd
                                       connected: 30 atoms need 29 bonds but can form 24
    C4H13N5O2P  194.080687      -1.48  parity: the valences add up to 51, which is odd
    """)
}

test "a mass is left out only for one that counts, and the first of those is named" with scenarios {
  fragments = "137.0589 137.0599 109.064 137.06 137.0595 137.0589 137.0599"
  arguments = "194.0804 {fragments} -t 3ppm --fragment-tolerance 0.001Da --isotopes 100,10.3"
  expect_report(caffeine_csv, arguments, 0, """
    Mass 194.0804 Da, within 3 ppm: 2 formulas kept, 0 rejected.
    Fragment 137.0589 Da, within 0.001 Da: 2 formulas.
    Fragment 109.064 Da, within 0.001 Da: 1 formula.
    Fragment 137.06 Da, within 0.001 Da: 2 formulas.
    Fragment 137.0599 Da is left out: it's within 0.001 Da of 137.0589.
    Fragment 137.0595 Da is left out: it's within 0.001 Da of 137.0589.
    Isotope M+1 10.30%, within 1.03 points.

    Rank  Formula          Mass  Error/ppm  DBE  M+1/%  Fragments  137.0589  109.064  137.06
       1  C8H10N4O2  194.080376      +0.13    6  10.31  3 of 3     C6H7N3O   C5H7N3   C8H9O2
       2  C8H18OS2   194.079908      +2.54    0  10.48  0 of 3     -         -        -
    """)
}

test "a mass that's left out doesn't count toward --min-fragments" with scenarios {
  expect run_on(caffeine_csv, "194.0804 90.0503 90.0504 -t 3ppm --min-fragments 2")
    == refusal("--min-fragments is above the number of fragments (see --help)")
}

fn too_heavy(fragment: Str, molecule: Str) -> CommandResult {
  start = "fragment {fragment} is heavier than the molecule, {molecule}"
  refusal("{start}: the molecule's mass comes first (see --help)")
}

test "a rising list of peaks is refused, by its first fragment" with scenarios {
  expect run_on(chnops_csv, "109.064 137.0589 194.0804 -t 3ppm") == too_heavy("137.0589", "109.064")
}

test "a slip of the decimal point is refused" with scenarios {
  expect run_on(ten_elements_csv, "194.0804 1940.804 -t 3ppm --min-fragments 1")
    == too_heavy("1940.804", "194.0804")
}

test "a fragment isn't too heavy if its tolerance touches the molecule's" with scenarios {
  arguments = "194.0804 194.0834 -t 0.001Da --fragment-tolerance 0.002Da"
  expect_report(caffeine_csv, arguments, 0, """
    Mass 194.0804 Da, within 0.001 Da: 2 formulas kept, 0 rejected.
    Fragment 194.0834 Da, within 0.002 Da: 5 formulas.

    Rank  Formula          Mass  Error/ppm  DBE  Fragments  194.0834
       1  C8H10N4O2  194.080376      +0.13    6  0 of 1     -
       2  C8H18OS2   194.079908      +2.54    0  0 of 1     -
    """)
}

test "a fragment just past that is too heavy, even if it would be left out" with scenarios {
  masses = "194.0804 {each("", "194.0834")} 194.083400000001"
  options = "-t 0.001Da --fragment-tolerance 0.002Da"
  expect run_on(caffeine_csv, "{masses} {options}") == too_heavy("194.083400000001", "194.0804")
}

test "ditto marks that would hide oxygen are refused, however the line ends" with scenarios {
  start = "symbol,mass,valence,min,max,note\nC,12,4,1,80,NIST\nH,1.00782503223,1,0,160,NIST\n"
  end = each("\n", "\r\n", "\r")
  table = "{start}N,14.00307400443,3,0,10,\"{end}O,15.99491461957,2,0,30,\"\n"
  expect run_on(table, "194.0804 -t 3ppm")
    == refusal("t.csv: a quote hides the rows after it, on line 4")
}

test "one more fragment outranks a much smaller miss" with scenarios {
  arguments =
    "610.1541 464.0955 302.0427 85.0528 -t 2ppm --isotopes 184000,55500,14200 --rank-isotopes"
  expect_report(rutin_csv, arguments, 0, """
    Mass 610.1541 Da, within 2 ppm: 2 formulas kept, 1 rejected.
    Fragment 464.0955 Da, within 2 ppm: 5 formulas.
    Fragment 302.0427 Da, within 2 ppm: 3 formulas.
    Fragment 85.0528 Da, within 2 ppm: 1 formula.
    Isotope M+1 30.16%, within 3.02 points.
    Isotope M+2 7.72%, within 0.77 points.

    Rank  Formula            Mass  Error/ppm  DBE  M+1/%  M+2/%  Miss  Fragments  464.0955   302.0427  85.0528
       1  C28H26N4O12  610.154722      -1.02   18  32.50   7.58  2.48  3 of 3     C21H20O12  C15H10O7  C4H7NO
       2  C27H30O16    610.153385      +1.17   13  30.16   7.68  0.05  2 of 3     C21H20O12  C15H10O7  -

    Rejected           Mass  Error/ppm  Why
    C26H24N7O11  610.153380      +1.18  parity: the valences add up to 171, which is odd
    """)
}

test "a rejected formula counts toward --max-formulas" with scenarios {
  expect_report(chnops_csv, "194.0804 -t 3ppm --max-formulas 2", 1, """
    Mass 194.0804 Da, within 3 ppm: 1 formula kept, 1 rejected.
    CUT SHORT at --max-formulas 2: better formulas may be missing.

    Rank  Formula          Mass  Error/ppm  DBE
       1  C8H10N4O2  194.080376      +0.13    6

    Rejected          Mass  Error/ppm  Why
    C4H13N5O2P  194.080687      -1.48  parity: the valences add up to 51, which is odd
    """)
}

test "a mass that repeats a fragment whose search was cut short is left out" with scenarios {
  options = "-t 1ppm --fragment-tolerance 0.01Da --max-formulas 4 --min-fragments 1"
  expect_report(chnops_csv, "194.08 137.0589 50.5 137.06 {options}", 1, """
    Mass 194.08 Da, within 1 ppm: 1 formula kept, 0 rejected.
    Fragment 137.0589 Da, within 0.01 Da: 4 formulas.
    CUT SHORT at --max-formulas 4: a formula marked ? may contain this fragment.
    Fragment 50.5 Da, within 0.01 Da: 0 formulas.
    Fragment 137.06 Da is left out: it's within 0.01 Da of 137.0589.

    Rank  Formula         Mass  Error/ppm  DBE  Fragments  137.0589  50.5
       1  C8H18OS2  194.079908      +0.48    0  0 of 2     ?         -
    """)
}

test "a row may have two notes of two lines each" with scenarios {
  table = """
    Symbol,Mass,Valence,Min,Max,Source,Note
    C,12,4,1,2,"Wang, Audi,
    AME","exact, by
    definition, always"
    O,15.99491461957,2,0,2,NIST,
    """
  expect_report("{table}\n", "27.9949 -t 5ppm", 0, """
    Mass 27.9949 Da, within 5 ppm: 0 formulas kept, 1 rejected.

    Rejected       Mass  Error/ppm  Why
    CO        27.994915      -0.52  partners: one atom has valence 4 and the rest add up to 2
    """)
}

test "ditto marks that spread a row over several cells are refused" with scenarios {
  table = """
    a,b,symbol,mass,valence,min,max,c,d
    x,x,N,14,3,0,10,",x
    ",",O,16,2,0,30,x,"
    """
  expect run_on("{table}\n", "30 -t 0Da")
    == refusal("t.csv: a quote hides the rows after it, on line 2")
}

// Each run mends the fault that the one before it was refused for.
test "of several faults, the first that's checked is named" with scenarios {
  rows = "C,12,4,1,2,n/a,0\nO,16,2,0,2,0.5,0.25"
  table = table_of("{rows}\nC,13,4,0,2,0,0")
  options = "-t 3ppm --isotopes 100,2"
  expect run_on(table, "109.064 137.0589 {options} -e missing.csv --min-fragments 2")
    == too_heavy("137.0589", "109.064")
  expect run_on(table, "137.0589 109.064 {options} -e missing.csv --min-fragments 2")
    == refusal("--min-fragments is above the number of fragments (see --help)")
  expect run_on(table, "44 {options} -e missing.csv")
    == refusal("missing.csv: no such file or folder")
  expect run_on(table, "44 {options}") == refusal("t.csv: C is in the table twice, on line 4")
  expect run_on(table_of(rows), "44 {options}")
    == refusal("t.csv: plus1: must be a number with at most 6 decimal places, on line 2")
}

fn arguments_for(case: Case) -> Text {
  var words = "{case.mass} -t '{case.margin.text()}'"
  for peak in case.peaks { words.add(" {peak}") }
  for rule in case.skipped { words.add(" --skip {rule.name}") }
  if case.fragment_margin is some(margin) { words.add(" --fragment-tolerance '{margin.text()}'") }
  if case.min_dbe is some(dbe) { words.add(" --min-dbe {dbe}") }
  if case.max_dbe is some(dbe) { words.add(" --max-dbe {dbe}") }
  if case.min_fragments > 0 { words.add(" --min-fragments {case.min_fragments}") }
  if case.spectrum is some(spectrum) { words.add(" --isotopes {spectrum.text()}") }
  if case.isotope_tolerance is some(percent) { words.add(" --isotope-tolerance {percent}") }
  if case.isotope_floor is some(points) { words.add(" --isotope-floor {points}") }
  if case.rank_isotopes { words.add(" --rank-isotopes") }
  if case.max_formulas is some(room) { words.add(" --max-formulas {room}") }
  words
}

fn model_result(given: Case, limit: StepLimit = StepLimit {}) -> CommandResult {
  (peaks, left_out) = given.sifted_peaks()
  case = Case { ..given, peaks }
  if case.min_dbe is some(least) and case.max_dbe is some(most) and least > most {
    return refusal("--min-dbe is above --max-dbe (see --help)")
  }

  if case.rank_isotopes and case.spectrum is none {
    return refusal("--rank-isotopes needs --isotopes (see --help)")
  }

  if given.peaks.first_where(peak => given.is_too_heavy(peak)) is some(peak) {
    return too_heavy("{peak}", "{case.mass}")
  }

  if case.min_fragments > case.peaks.size {
    return refusal("--min-fragments is above the number of fragments (see --help)")
  }

  stdout = model_report.write(case, left_out, limit.steps, case.expected(limit))
  CommandResult { exit_code: if stdout.contains("CUT SHORT") { 1 } else { 0 }, stdout }
}

fn expect_same_as_model(given: Case) {
  for case in given.with_and_without_heavy_peaks() {
    expect run_on(case.csv(), arguments_for(case)) == model_result(case)
  }
}

test "prints what a plain model does, and exits as it does" (case: Case) with scenarios {
  expect_same_as_model(case)
}

test "prints what the model does for each mass" with scenarios {
  for mass in 1..=140 { expect_same_as_model(model.busy_case(mass)) }
}

test "prints what the model does for each mass, with isotope peaks" with scenarios {
  for mass in 1..=140 { expect_same_as_model(model.busy_isotope_case(mass)) }
}

test "prints what the model does for each mass, ranked by the miss" with scenarios {
  for mass in 1..=140 { expect_same_as_model(model.busy_ranking_case(mass)) }
}

// At 75,000 ppm, 37 is on the edge of 40's tolerance, though 40 is outside 37's.
test "prints what the model does for any three close peaks, in any order" with scenarios {
  close: List<model.Whole> = [37, 40, 41, 43, 44]
  fragment_margin = each(model.Margin.daltons(3), model.Margin.fortieths(3))
  peaks: List<model.Whole> = [each(close), each(close), each(close)]
  case = Case { ..model.busy_isotope_case(58), peaks, fragment_margin }
  for min_fragments in 1..=3 { expect_same_as_model(Case { ..case, min_fragments }) }
}

// Reads from a report which searches say that they ran out of steps, and what they had found.
fn step_limit_in(report: Str, steps: Int) -> StepLimit {
  var limit = StepLimit { steps }, search = -1, found = 0
  for line in report.lines() {
    if line.starts_with("Mass ") or line.starts_with("Fragment ") {
      search += 1
      found = (line.cut(':').1 else never).words().filter_map(word => word.to_int()).sum()
    }

    if line.starts_with("CUT SHORT at --max-steps") { limit.met[search] = found }
  }

  limit
}

// A search either says that it ran out of steps, and has the first formulas, or it has them all.
fn expect_honest_cuts(given: Case, steps: Int) {
  for case in given.with_and_without_heavy_peaks() {
    result = run_on(case.csv(), "{arguments_for(case)} --max-steps {steps}")
    expect result == model_result(case, step_limit_in(result.stdout, steps))
  }
}

type Steps = Int where 0 <= it <= 60

test "a search that runs out of steps says so, as in the model" (case: Case, steps: Steps)
    with scenarios {
  expect_honest_cuts(case, steps)
}

test "the model's searches can be stopped at each step" with scenarios {
  case = model.busy_case(each(30, 58))
  for steps in 0..=80 { expect_honest_cuts(case, steps) }
}
