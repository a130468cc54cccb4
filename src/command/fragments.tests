// How fragments rank and reject formulas, and which of their masses count.
import server/scenarios
import ../main { expect_report }
import ../samples { caffeine_csv, chnops_csv }

test "fragments outrank a closer mass, and one that's repeated counts once" with scenarios {
  expect_report(chnops_csv, "194.08 137.0589 109.064 50.5 137.05890 -t 3ppm", 0, """
    Mass 194.08 Da, within 3 ppm: 2 formulas kept, 1 rejected.
    Fragment 137.0589 Da, within 3 ppm: 3 formulas.
    Fragment 109.064 Da, within 3 ppm: 2 formulas.
    Fragment 50.5 Da, within 3 ppm: 0 formulas.

    Rank  Formula          Mass  Error/ppm  DBE  Fragments  137.0589  109.064  50.5
       1  C8H10N4O2  194.080376      -1.94    6  2 of 3     C6H7N3O   C5H7N3   -
       2  C8H18OS2   194.079908      +0.48    0  0 of 3     -         -        -

    Rejected          Mass  Error/ppm  Why
    C4H21NOPS2  194.080219      -1.13  parity: the valences add up to 49, which is odd
                                       connected: 30 atoms need 29 bonds but can form 24
    """)
}

test "a formula with too few fragments is rejected, with what it lacks" with scenarios {
  expect_report(chnops_csv, "194.08 137.0589 109.064 50.5 -t 3ppm --min-fragments 2", 0, """
    Mass 194.08 Da, within 3 ppm: 1 formula kept, 2 rejected.
    Fragment 137.0589 Da, within 3 ppm: 3 formulas.
    Fragment 109.064 Da, within 3 ppm: 2 formulas.
    Fragment 50.5 Da, within 3 ppm: 0 formulas.

    Rank  Formula          Mass  Error/ppm  DBE  Fragments  137.0589  109.064  50.5
       1  C8H10N4O2  194.080376      -1.94    6  2 of 3     C6H7N3O   C5H7N3   -

    Rejected          Mass  Error/ppm  Why
    C8H18OS2    194.079908      +0.48  min-fragments: has 0 of the 2 required
                                         lacks 137.0589: its closest formula, C6H7N3O, needs 3 more N
                                         lacks 109.064: its closest formula, C5H7N3, needs 3 more N
                                         lacks 50.5: no formula has that mass
    C4H21NOPS2  194.080219      -1.13  parity: the valences add up to 49, which is odd
                                       connected: 30 atoms need 29 bonds but can form 24
    """)
}

test "a fragment isn't too heavy if its tolerance touches the molecule's" with scenarios {
  arguments = "194.0804 194.0834 -t 0.001Da --fragment-tolerance 0.002Da"
  expect_report(caffeine_csv, arguments, 0, """
    Mass 194.0804 Da, within 0.001 Da: 2 formulas kept, 0 rejected.
    Fragment 194.0834 Da, within 0.002 Da: 5 formulas.

    Rank  Formula          Mass  Error/ppm  DBE  Fragments  194.0834
       1  C8H10N4O2  194.080376      +0.13    6  0 of 1     -
       2  C8H18OS2   194.079908      +2.54    0  0 of 1     -
    """)
}

test "a fragment whose search was cut short is reported, and rejects nothing" with scenarios {
  options = "--fragment-tolerance 0.01Da --max-formulas 4 --min-fragments {each(0, 1)}"
  expect_report(chnops_csv, "194.08 137.0589 -t 1ppm {options}", 1, """
    Mass 194.08 Da, within 1 ppm: 1 formula kept, 0 rejected.
    Fragment 137.0589 Da, within 0.01 Da: 4 formulas.
    CUT SHORT at --max-formulas 4: a formula marked ? may contain this fragment.

    Rank  Formula         Mass  Error/ppm  DBE  Fragments  137.0589
       1  C8H18OS2  194.079908      +0.48    0  0 of 1     ?
    """)
}

test "says so if only a fragment's search runs out of steps" with scenarios {
  options = "-t 1ppm --fragment-tolerance 0.05Da --max-steps 100"
  expect_report(chnops_csv, "194.08 137.0589 50.5 {options} --min-fragments {each(0, 1)}", 1, """
    Mass 194.08 Da, within 1 ppm: 1 formula kept, 0 rejected.
    Fragment 137.0589 Da, within 0.05 Da: 11 formulas.
    CUT SHORT at --max-steps 100: a formula marked ? may contain this fragment.
    Fragment 50.5 Da, within 0.05 Da: 0 formulas.

    Rank  Formula         Mass  Error/ppm  DBE  Fragments  137.0589  50.5
       1  C8H18OS2  194.079908      +0.48    0  0 of 2     ?         -
    """)
}

test "an unknown fragment isn't given as a reason for a rejection" with scenarios {
  options = "--fragment-tolerance 0.01Da --max-formulas 4 --min-fragments 2"
  expect_report(chnops_csv, "194.08 137.0589 50.5 -t 1ppm {options}", 1, """
    Mass 194.08 Da, within 1 ppm: 0 formulas kept, 1 rejected.
    Fragment 137.0589 Da, within 0.01 Da: 4 formulas.
    CUT SHORT at --max-formulas 4: a formula marked ? may contain this fragment.
    Fragment 50.5 Da, within 0.01 Da: 0 formulas.

    Rejected        Mass  Error/ppm  Why
    C8H18OS2  194.079908      +0.48  min-fragments: has 0 of the 2 required
                                       lacks 50.5: no formula has that mass
    """)
}

test "a fragment that's read twice counts once" with scenarios {
  expect_report(chnops_csv, "194.0804 137.0589 90.0503 90.0504 -t 3ppm", 0, """
    Mass 194.0804 Da, within 3 ppm: 2 formulas kept, 2 rejected.
    Fragment 137.0589 Da, within 3 ppm: 3 formulas.
    Fragment 90.0503 Da, within 3 ppm: 1 formula.
    Fragment 90.0504 Da is left out: it's within 3 ppm of 90.0503.

    Rank  Formula          Mass  Error/ppm  DBE  Fragments  137.0589  90.0503
       1  C8H10N4O2  194.080376      +0.13    6  1 of 2     C6H7N3O   -
       2  C8H18OS2   194.079908      +2.54    0  1 of 2     -         C4H10S

    Rejected          Mass  Error/ppm  Why
    C4H21NOPS2  194.080219      +0.93  parity: the valences add up to 49, which is odd
                                       connected: 30 atoms need 29 bonds but can form 24
    C4H13N5O2P  194.080687      -1.48  parity: the valences add up to 51, which is odd
    """)
}

test "a mass is left out only for one that counts, and the first of those is named" with scenarios {
  fragments = "137.0589 137.0599 109.064 137.06 137.0595 137.0589 137.0599"
  arguments = "194.0804 {fragments} -t 3ppm --fragment-tolerance 0.001Da --isotopes 100,10.3"
  expect_report(caffeine_csv, arguments, 0, """
    Mass 194.0804 Da, within 3 ppm: 2 formulas kept, 0 rejected.
    Fragment 137.0589 Da, within 0.001 Da: 2 formulas.
    Fragment 109.064 Da, within 0.001 Da: 1 formula.
    Fragment 137.06 Da, within 0.001 Da: 2 formulas.
    Fragment 137.0599 Da is left out: it's within 0.001 Da of 137.0589.
    Fragment 137.0595 Da is left out: it's within 0.001 Da of 137.0589.
    Isotope M+1 10.30%, within 1.03 points.

    Rank  Formula          Mass  Error/ppm  DBE  M+1/%  Fragments  137.0589  109.064  137.06
       1  C8H10N4O2  194.080376      +0.13    6  10.31  3 of 3     C6H7N3O   C5H7N3   C8H9O2
       2  C8H18OS2   194.079908      +2.54    0  10.48  0 of 3     -         -        -
    """)
}

test "a mass that repeats a fragment whose search was cut short is left out" with scenarios {
  options = "-t 1ppm --fragment-tolerance 0.01Da --max-formulas 4 --min-fragments 1"
  expect_report(chnops_csv, "194.08 137.0589 50.5 137.06 {options}", 1, """
    Mass 194.08 Da, within 1 ppm: 1 formula kept, 0 rejected.
    Fragment 137.0589 Da, within 0.01 Da: 4 formulas.
    CUT SHORT at --max-formulas 4: a formula marked ? may contain this fragment.
    Fragment 50.5 Da, within 0.01 Da: 0 formulas.
    Fragment 137.06 Da is left out: it's within 0.01 Da of 137.0589.

    Rank  Formula         Mass  Error/ppm  DBE  Fragments  137.0589  50.5
       1  C8H18OS2  194.079908      +0.48    0  0 of 2     ?         -
    """)
}
