// These tests run the real main on a simulated machine.
import server/scenarios { CommandResult, run_command, start_command, write_file }
import ./model { Case, StepLimit }
import ./model_report
import ./samples { chnops_csv }

fn with_tool(scene: fn()) {
  scenarios.run(main, autostart: false, () => {
    write_file("chnops.csv", chnops_csv)
    scene()
  })
}

fn expect_output(arguments: Str, exit_code: u8, lines: Str) {
  expect run_command("-e chnops.csv {arguments}")
    == CommandResult { exit_code, stdout: "{lines}\n" }
}

fn expect_refusal(arguments: Str, message: Str) {
  expect run_command(arguments) == CommandResult { exit_code: 2, stderr: "formulas: {message}\n" }
}

test "lists the formulas that fit, closest first, and explains each rejection" with scenarios {
  with_tool(() => expect_output("194.0804 -t 3ppm", 0, """
    Mass 194.0804 Da, within 3 ppm: 2 formulas kept, 2 rejected.

    Rank  Formula          Mass  Error/ppm  DBE
       1  C8H10N4O2  194.080376      +0.13    6
       2  C8H18OS2   194.079908      +2.54    0

    Rejected          Mass  Error/ppm  Why
    C4H21NOPS2  194.080219      +0.93  parity: the valences add up to 49, which is odd
                                       connected: 30 atoms need 29 bonds but can form 24
    C4H13N5O2P  194.080687      -1.48  parity: the valences add up to 51, which is odd
    """))
}

test "the user chooses the bonding checks" with scenarios {
  with_tool(() => {
    expect_output("194.0804 -t 3ppm --skip parity --skip connected --min-dbe 1 --max-dbe 5", 0, """
      Mass 194.0804 Da, within 3 ppm: 1 formula kept, 3 rejected.

      Rank  Formula           Mass  Error/ppm  DBE
         1  C4H13N5O2P  194.080687      -1.48  1.5

      Rejected          Mass  Error/ppm  Why
      C8H10N4O2   194.080376      +0.13  max-dbe: 6 is above 5
      C4H21NOPS2  194.080219      +0.93  min-dbe: -4.5 is below 1
      C8H18OS2    194.079908      +2.54  min-dbe: 0 is below 1
      """)
    expect_output("14.01565 -t 1ppm", 0, """
      Mass 14.01565 Da, within 1 ppm: 0 formulas kept, 1 rejected.

      Rejected       Mass  Error/ppm  Why
      CH2       14.015650       0.00  partners: one atom has valence 4 and the rest add up to 2
      """)
  })
}

fn lists_caffeine(arguments: Str) -> Bool {
  result = run_command("-e chnops.csv {arguments}")
  expect result.exit_code == 0
  result.stdout.contains(" C8H10N4O2 ")
}

test "the last decimal place that's typed decides whether a formula fits" with scenarios {
  with_tool(() => {
    expect lists_caffeine("194.080375579160 -t 0Da")
    expect not lists_caffeine("194.080375579161 -t 0Da")
    expect lists_caffeine("194.08 -t 0.000375579160Da")
    expect not lists_caffeine("194.08 -t 0.000375579159Da")
    expect lists_caffeine("194.08 -t 1.935178ppm")
    expect not lists_caffeine("194.08 -t 1.935177ppm")
    expect_refusal(
      "194.0803755791601 -t 0Da -e chnops.csv",
      "MASS has to be a number with at most 12 decimal places (see --help)",
    )
  })
}

test "says so if nothing fits" with scenarios {
  with_tool(() => {
    expect_output("12.5 -t 0.1Da", 0, "Mass 12.5 Da, within 0.1 Da: 0 formulas kept, 0 rejected.")
  })
}

test "says so if the search was cut short" with scenarios {
  with_tool(() => {
    expect_output("194.0804 -t 2ppm --max-formulas 1", 1, """
      Mass 194.0804 Da, within 2 ppm: 1 formula kept, 0 rejected.
      CUT SHORT at --max-formulas 1: better formulas may be missing.

      Rank  Formula          Mass  Error/ppm  DBE
         1  C8H10N4O2  194.080376      +0.13    6
      """)
    expect_output("194.0804 -t 2ppm --max-steps 3", 1, """
      Mass 194.0804 Da, within 2 ppm: 0 formulas kept, 0 rejected.
      CUT SHORT at --max-steps 3: better formulas may be missing.
      """)
  })
}

test "fragments outrank a closer mass, and one that's repeated counts once" with scenarios {
  with_tool(() => expect_output("194.08 137.0589 109.064 50.5 137.05890 -t 3ppm", 0, """
    Mass 194.08 Da, within 3 ppm: 2 formulas kept, 1 rejected.
    Fragment 137.0589 Da, within 3 ppm: 3 formulas.
    Fragment 109.064 Da, within 3 ppm: 2 formulas.
    Fragment 50.5 Da, within 3 ppm: 0 formulas.

    Rank  Formula          Mass  Error/ppm  DBE  Fragments  137.0589  109.064  50.5
       1  C8H10N4O2  194.080376      -1.94    6  2 of 3     C6H7N3O   C5H7N3   -
       2  C8H18OS2   194.079908      +0.48    0  0 of 3     -         -        -

    Rejected          Mass  Error/ppm  Why
    C4H21NOPS2  194.080219      -1.13  parity: the valences add up to 49, which is odd
                                       connected: 30 atoms need 29 bonds but can form 24
    """))
}

test "a fragment whose search was cut short is reported, and rejects nothing" with scenarios {
  with_tool(() => {
    options = "--fragment-tolerance 0.01Da --max-formulas 4 --min-fragments {each(0, 1)}"
    expect_output("194.08 137.0589 -t 1ppm {options}", 1, """
      Mass 194.08 Da, within 1 ppm: 1 formula kept, 0 rejected.
      Fragment 137.0589 Da, within 0.01 Da: 4 formulas.
      CUT SHORT at --max-formulas 4: a formula marked ? may contain this fragment.

      Rank  Formula         Mass  Error/ppm  DBE  Fragments  137.0589
         1  C8H18OS2  194.079908      +0.48    0  0 of 1     ?
      """)
  })
}

test "says so if only a fragment's search runs out of steps" with scenarios {
  with_tool(() => {
    options = "-t 1ppm --fragment-tolerance 0.05Da --max-steps 100"
    expect_output("194.08 137.0589 50.5 {options} --min-fragments {each(0, 1)}", 1, """
      Mass 194.08 Da, within 1 ppm: 1 formula kept, 0 rejected.
      Fragment 137.0589 Da, within 0.05 Da: 11 formulas.
      CUT SHORT at --max-steps 100: a formula marked ? may contain this fragment.
      Fragment 50.5 Da, within 0.05 Da: 0 formulas.

      Rank  Formula         Mass  Error/ppm  DBE  Fragments  137.0589  50.5
         1  C8H18OS2  194.079908      +0.48    0  0 of 2     ?         -
      """)
  })
}

test "an unknown fragment isn't given as a reason for a rejection" with scenarios {
  with_tool(() => {
    options = "--fragment-tolerance 0.01Da --max-formulas 4 --min-fragments 2"
    expect_output("194.08 137.0589 50.5 -t 1ppm {options}", 1, """
      Mass 194.08 Da, within 1 ppm: 0 formulas kept, 1 rejected.
      Fragment 137.0589 Da, within 0.01 Da: 4 formulas.
      CUT SHORT at --max-formulas 4: a formula marked ? may contain this fragment.
      Fragment 50.5 Da, within 0.01 Da: 0 formulas.

      Rejected        Mass  Error/ppm  Why
      C8H18OS2  194.079908      +0.48  min-fragments: has 0 of the 2 required
                                         lacks 50.5: no formula has that mass
      """)
  })
}

test "a formula with too few fragments is rejected, with what it lacks" with scenarios {
  with_tool(() => expect_output("194.08 137.0589 109.064 50.5 -t 3ppm --min-fragments 2", 0, """
    Mass 194.08 Da, within 3 ppm: 1 formula kept, 2 rejected.
    Fragment 137.0589 Da, within 3 ppm: 3 formulas.
    Fragment 109.064 Da, within 3 ppm: 2 formulas.
    Fragment 50.5 Da, within 3 ppm: 0 formulas.

    Rank  Formula          Mass  Error/ppm  DBE  Fragments  137.0589  109.064  50.5
       1  C8H10N4O2  194.080376      -1.94    6  2 of 3     C6H7N3O   C5H7N3   -

    Rejected          Mass  Error/ppm  Why
    C8H18OS2    194.079908      +0.48  min-fragments: has 0 of the 2 required
                                         lacks 137.0589: its closest formula, C6H7N3O, needs 3 more N
                                         lacks 109.064: its closest formula, C5H7N3, needs 3 more N
                                         lacks 50.5: no formula has that mass
    C4H21NOPS2  194.080219      -1.13  parity: the valences add up to 49, which is odd
                                       connected: 30 atoms need 29 bonds but can form 24
    """))
}

test "exits with 3, and says nothing, if the reader has gone" with scenarios {
  with_tool(() => {
    tool = start_command("-e chnops.csv 194.0804 -t 3ppm {each("", "--max-steps 3", "--help")}")
    tool.close_output()
    expect tool.wait_for_exit(1s) == 3
    expect tool.stderr() == ""
  })
}

test "--help lists the options" with scenarios {
  with_tool(() => {
    result = run_command(each("-h", "--help"))
    expect result.exit_code == 0 and result.stderr == ""
    expect result.stdout.starts_with("usage: formulas [options] MASS [FRAGMENT...]\n")
    expect result.stdout.ends_with("(1000000000 by default)\n  -h, --help\n")
  })
}

test "bad input is refused" with scenarios {
  with_tool(() => {
    write_file("bad.csv", "symbol,mass,valence,min,max\nC,12,4,5,1\n")
    expect_refusal("16 -t 5ppm -e bad.csv", "bad.csv: min is above max, on line 2")
    expect_refusal("16 -t 5ppm -e missing.csv", "missing.csv: no such file or folder")
    expect_refusal(
      "16 -t 5ppm -e chnops.csv --min-dbe 3 --max-dbe 2",
      "--min-dbe is above --max-dbe (see --help)",
    )
    expect_refusal(
      "16 12 12.0 -t 5ppm -e chnops.csv --min-fragments 2",
      "--min-fragments is above the number of fragments (see --help)",
    )
    expect_refusal(
      "0 -t 5ppm -e chnops.csv",
      "MASS: must be above 0 and at most 1,000,000 (see --help)",
    )
    expect_refusal(
      "16 -t 5 -e chnops.csv",
      "--tolerance must be a number and a unit, such as 5ppm or 0.002Da (see --help)",
    )
  })
}

fn arguments_for(case: Case) -> Text {
  var words = "{case.mass} -e model.csv -t '{case.margin.text()}'"
  for peak in case.peaks { words.add(" {peak}") }
  for rule in case.skipped { words.add(" --skip {rule.name}") }
  if case.fragment_margin is some(margin) { words.add(" --fragment-tolerance '{margin.text()}'") }
  if case.min_dbe is some(dbe) { words.add(" --min-dbe {dbe}") }
  if case.max_dbe is some(dbe) { words.add(" --max-dbe {dbe}") }
  if case.min_fragments > 0 { words.add(" --min-fragments {case.min_fragments}") }
  if case.max_formulas is some(room) { words.add(" --max-formulas {room}") }
  words
}

fn refusal(message: Str) -> CommandResult {
  CommandResult { exit_code: 2, stderr: "formulas: {message} (see --help)\n" }
}

fn model_result(given: Case, limit: StepLimit = StepLimit {}) -> CommandResult {
  var case = Case { ..given, peaks: [] }
  for peak in given.peaks { case.peaks.push_unique(peak) }
  if case.min_dbe is some(least) and case.max_dbe is some(most) and least > most {
    return refusal("--min-dbe is above --max-dbe")
  }

  if case.min_fragments > case.peaks.size {
    return refusal("--min-fragments is above the number of fragments")
  }

  stdout = model_report.write(case, limit.steps, case.expected(limit))
  CommandResult { exit_code: if stdout.contains("CUT SHORT") { 1 } else { 0 }, stdout }
}

fn expect_same_as_model(case: Case) {
  write_file("model.csv", case.csv())
  expect run_command(arguments_for(case)) == model_result(case)
}

test "prints what a plain model does, and exits as it does" (case: Case) with scenarios {
  with_tool(() => expect_same_as_model(case))
}

test "prints what the model does for each mass" with scenarios {
  with_tool(() => {
    for mass in 1..=140 { expect_same_as_model(model.busy_case(mass)) }
  })
}

// Reads from a report which searches say that they ran out of steps, and what they had found.
fn step_limit_in(report: Str, steps: Int) -> StepLimit {
  var limit = StepLimit { steps }, search = -1, found = 0
  for line in report.lines() {
    if line.starts_with("Mass ") or line.starts_with("Fragment ") {
      search += 1
      found = (line.cut(':').1 else never).words().filter_map(word => word.to_int()).sum()
    }

    if line.starts_with("CUT SHORT at --max-steps") { limit.met[search] = found }
  }

  limit
}

// A search either says that it ran out of steps, and has the first formulas, or it has them all.
fn expect_honest_cuts(case: Case, steps: Int) {
  write_file("model.csv", case.csv())
  result = run_command("{arguments_for(case)} --max-steps {steps}")
  expect result == model_result(case, step_limit_in(result.stdout, steps))
}

type Steps = Int where 0 <= it <= 60

test "a search that runs out of steps says so, as in the model" (case: Case, steps: Steps)
    with scenarios {
  with_tool(() => expect_honest_cuts(case, steps))
}

test "the model's searches can be stopped at each step" with scenarios {
  with_tool(() => {
    case = model.busy_case(each(30, 58))
    for steps in 0..=80 { expect_honest_cuts(case, steps) }
  })
}
