// Compares the command's whole output and exit code with those of the plain model.
import server/scenarios { CommandResult }
import ../main { refusal, run_on, too_heavy }
import ../model { Case, StepLimit }
import ../model_report

fn arguments_for(case: Case) -> Text {
  var words = "{case.mass} -t '{case.margin.text()}'"
  for fragment in case.fragments { words.add(" {fragment}") }
  for rule in case.skipped { words.add(" --skip {rule.name}") }
  if case.fragment_margin is some(margin) { words.add(" --fragment-tolerance '{margin.text()}'") }
  if case.min_dbe is some(dbe) { words.add(" --min-dbe {dbe}") }
  if case.max_dbe is some(dbe) { words.add(" --max-dbe {dbe}") }
  if case.min_fragments > 0 { words.add(" --min-fragments {case.min_fragments}") }
  if case.spectrum is some(spectrum) { words.add(" --isotopes {spectrum.text()}") }
  if case.isotope_tolerance is some(percent) { words.add(" --isotope-tolerance {percent}") }
  if case.isotope_floor is some(points) { words.add(" --isotope-floor {points}") }
  if case.rank_isotopes { words.add(" --rank-isotopes") }
  if case.max_formulas is some(room) { words.add(" --max-formulas {room}") }
  words
}

fn model_result(given: Case, limit: StepLimit = StepLimit {}) -> CommandResult {
  (fragments, left_out) = given.separate_repeats()
  case = Case { ..given, fragments }
  if case.min_dbe is some(least) and case.max_dbe is some(most) and least > most {
    return refusal("--min-dbe is above --max-dbe (see --help)")
  }

  if case.rank_isotopes and case.spectrum is none {
    return refusal("--rank-isotopes needs --isotopes (see --help)")
  }

  if given.fragments.first_where(fragment => given.is_too_heavy(fragment)) is some(fragment) {
    return too_heavy("{fragment}", "{case.mass}")
  }

  if case.min_fragments > case.fragments.size {
    return refusal("--min-fragments is above the number of fragments (see --help)")
  }

  stdout = model_report.write(case, left_out, limit.steps, case.expected(limit))
  CommandResult { exit_code: if stdout.contains("CUT SHORT") { 1 } else { 0 }, stdout }
}

fn expect_same_as_model(given: Case) {
  for case in given.with_and_without_heavy_fragments() {
    expect run_on(case.csv(), arguments_for(case)) == model_result(case)
  }
}

test "prints what a plain model does, and exits as it does" (case: Case) with scenarios {
  expect_same_as_model(case)
}

test "prints what the model does for each mass" with scenarios {
  for mass in 1..=140 { expect_same_as_model(model.busy_case(mass)) }
}

test "prints what the model does for each mass, with isotope peaks" with scenarios {
  for mass in 1..=140 { expect_same_as_model(model.busy_isotope_case(mass)) }
}

test "prints what the model does for each mass, ranked by the miss" with scenarios {
  for mass in 1..=140 { expect_same_as_model(model.busy_ranking_case(mass)) }
}

// At 75,000 ppm, 37 is on the edge of 40's tolerance, though 40 is outside 37's.
test "prints what the model does for any three close fragments, in any order" with scenarios {
  close: List<model.Whole> = [37, 40, 41, 43, 44]
  fragment_margin = each(model.Margin.daltons(3), model.Margin.fortieths(3))
  fragments: List<model.Whole> = [each(close), each(close), each(close)]
  case = Case { ..model.busy_isotope_case(58), fragments, fragment_margin }
  for min_fragments in 1..=3 { expect_same_as_model(Case { ..case, min_fragments }) }
}

// Reads from a report which searches say that they ran out of steps, and what they had found.
fn step_limit_in(report: Str, steps: Int) -> StepLimit {
  var limit = StepLimit { steps }, search = -1, found = 0
  for line in report.lines() {
    if line.starts_with("Mass ") or line.starts_with("Fragment ") {
      search += 1
      found = (line.cut(':').1 else never).words().filter_map(word => word.to_int()).sum()
    }

    if line.starts_with("CUT SHORT at --max-steps") { limit.met[search] = found }
  }

  limit
}

// A search either says that it ran out of steps, and has the first formulas, or it has them all.
fn expect_honest_cuts(given: Case, steps: Int) {
  for case in given.with_and_without_heavy_fragments() {
    result = run_on(case.csv(), "{arguments_for(case)} --max-steps {steps}")
    expect result == model_result(case, step_limit_in(result.stdout, steps))
  }
}

type Steps = Int where 0 <= it <= 60

test "a search that runs out of steps says so, as in the model" (case: Case, steps: Steps)
    with scenarios {
  expect_honest_cuts(case, steps)
}

test "the model's searches can be stopped at each step" with scenarios {
  case = model.busy_case(each(30, 58))
  for steps in 0..=80 { expect_honest_cuts(case, steps) }
}
