// Which formulas the command lists, its bonding checks, and searches that are cut short.
import server/scenarios
import ../main { expect_report, refusal, run_on }
import ../samples { chnops_csv }

test "lists the formulas that fit, closest first, and explains each rejection" with scenarios {
  expect_report(chnops_csv, "194.0804 -t 3ppm", 0, """
    Mass 194.0804 Da, within 3 ppm: 2 formulas kept, 2 rejected.

    Rank  Formula          Mass  Error/ppm  DBE
       1  C8H10N4O2  194.080376      +0.13    6
       2  C8H18OS2   194.079908      +2.54    0

    Rejected          Mass  Error/ppm  Why
    C4H21NOPS2  194.080219      +0.93  parity: the valences add up to 49, which is odd
                                       connected: 30 atoms need 29 bonds but can form 24
    C4H13N5O2P  194.080687      -1.48  parity: the valences add up to 51, which is odd
    """)
}

test "says so if nothing fits" with scenarios {
  expect_report(chnops_csv, "12.5 -t 0.1Da", 0, """
    Mass 12.5 Da, within 0.1 Da: 0 formulas kept, 0 rejected.
    """)
}

fn lists_caffeine(arguments: Str) -> Bool {
  result = run_on(chnops_csv, arguments)
  expect result.exit_code == 0
  result.stdout.contains(" C8H10N4O2 ")
}

test "the last decimal place that's typed decides whether a formula fits" with scenarios {
  expect lists_caffeine("194.080375579160 -t 0Da")
  expect not lists_caffeine("194.080375579161 -t 0Da")
  expect lists_caffeine("194.08 -t 0.000375579160Da")
  expect not lists_caffeine("194.08 -t 0.000375579159Da")
  expect lists_caffeine("194.08 -t 1.935178ppm")
  expect not lists_caffeine("194.08 -t 1.935177ppm")
  expect run_on(chnops_csv, "194.0803755791601 -t 0Da")
    == refusal("MASS has to be a number with at most 12 decimal places (see --help)")
}

test "the user chooses the bonding checks" with scenarios {
  checks = "--skip parity --skip connected --min-dbe 1 --max-dbe 5"
  expect_report(chnops_csv, "194.0804 -t 3ppm {checks}", 0, """
    Mass 194.0804 Da, within 3 ppm: 1 formula kept, 3 rejected.

    Rank  Formula           Mass  Error/ppm  DBE
       1  C4H13N5O2P  194.080687      -1.48  1.5

    Rejected          Mass  Error/ppm  Why
    C8H10N4O2   194.080376      +0.13  max-dbe: 6 is above 5
    C4H21NOPS2  194.080219      +0.93  min-dbe: -4.5 is below 1
    C8H18OS2    194.079908      +2.54  min-dbe: 0 is below 1
    """)
  expect_report(chnops_csv, "14.01565 -t 1ppm", 0, """
    Mass 14.01565 Da, within 1 ppm: 0 formulas kept, 1 rejected.

    Rejected       Mass  Error/ppm  Why
    CH2       14.015650       0.00  partners: one atom has valence 4 and the rest add up to 2
    """)
}

test "says so if the search was cut short" with scenarios {
  expect_report(chnops_csv, "194.0804 -t 2ppm --max-formulas 1", 1, """
    Mass 194.0804 Da, within 2 ppm: 1 formula kept, 0 rejected.
    CUT SHORT at --max-formulas 1: better formulas may be missing.

    Rank  Formula          Mass  Error/ppm  DBE
       1  C8H10N4O2  194.080376      +0.13    6
    """)
  expect_report(chnops_csv, "194.0804 -t 2ppm --max-steps 3", 1, """
    Mass 194.0804 Da, within 2 ppm: 0 formulas kept, 0 rejected.
    CUT SHORT at --max-steps 3: better formulas may be missing.
    """)
}

test "a rejected formula counts toward --max-formulas" with scenarios {
  expect_report(chnops_csv, "194.0804 -t 3ppm --max-formulas 2", 1, """
    Mass 194.0804 Da, within 3 ppm: 1 formula kept, 1 rejected.
    CUT SHORT at --max-formulas 2: better formulas may be missing.

    Rank  Formula          Mass  Error/ppm  DBE
       1  C8H10N4O2  194.080376      +0.13    6

    Rejected          Mass  Error/ppm  Why
    C4H13N5O2P  194.080687      -1.48  parity: the valences add up to 51, which is odd
    """)
}
