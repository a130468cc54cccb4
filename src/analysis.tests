import ./elements { Abundance, Percent }
import ./isotopes { Heights }
import ./masses { Daltons }
import ./model { Case, Row }
import ./samples { chnops, unlimited }

fn ask(
  take table: List<Element>,
  mass: Mass,
  take fragment_masses: List<Mass>,
  tolerance: Tolerance,
) -> Question {
  Question {
    table,
    mass,
    tolerance,
    fragment_masses,
    fragment_tolerance: tolerance,
    checks: Checks {},
    min_fragments: 0,
    isotopes: :not_given,
    budget: unlimited,
  }
}

fn best_name(mass: Mass, take fragment_masses: List<Mass>) -> Text {
  analyze(ask(chnops(), mass, fragment_masses, :relative(3))).ranked[0].name
}

expect best_name(302.0427, [152.011, 274.0477, 136.016]) == "C15H10O7"  // quercetin
expect best_name(162.1157, [131.0735, 83.0735]) == "C10H14N2"           // nicotine
expect best_name(305.1991, [136.0524, 169.1467]) == "C18H27NO3"         // capsaicin

fn tolerance_of(margin: model.Margin) -> Tolerance { Tolerance.read(margin.text()) else never }

fn isotope_use_of(case: Case, abundances: [Abundance]) -> IsotopeUse {
  spectrum = case.spectrum else return :not_given
  measured = Isotopes {
    abundances,
    heights: Heights.read(spectrum.text()) else never,
    tolerance: Percent(case.isotope_tolerance else 10),
    floor: case.isotope_floor.map(points => Percent(points)) else 0.5,
  }

  if case.rank_isotopes { :reject_and_rank(measured) } else { :reject_only(measured) }
}

fn question_of(case: Case) -> Question {
  (table, abundances) = elements.read_table_with_abundances(case.csv())
  Question {
    table,
    mass: Daltons(case.mass),
    tolerance: tolerance_of(case.margin),
    fragment_masses: case.fragments.map(mass => Daltons(mass)),
    fragment_tolerance: tolerance_of(case.fragment_margin else case.margin),
    checks: Checks {
      skipped: case.skipped,
      min_dbe: case.min_dbe.map(dbe => u32(dbe)),
      max_dbe: case.max_dbe.map(dbe => u32(dbe)),
    },
    min_fragments: case.min_fragments,
    isotopes: isotope_use_of(case, abundances),
    budget: Budget { ..unlimited, formulas: case.max_formulas else unlimited.formulas },
  }
}

fn expect_rows(question: Question, candidates: [Candidate], rows: [Row]) {
  expect candidates.map(one => one.name) == rows.map(row => row.molecule.name())
  for i, candidate in candidates {
    expect candidate.score() == rows[i].score()
    expect candidate.distance == (Daltons(rows[i].molecule.mass) - question.mass).abs().units
    missed = if candidate.verdict is :mismatched(_, mismatch) { mismatch.peaks } else { [] }
    expect missed.map(peak => "{peak.shift.label}") == rows[i].missed.map(one => "M+{one.shift}")
    match candidate.verdict {
      :badly_bonded(faults) => expect faults == rows[i].faults
      :kept(supports) | :mismatched(supports, _) => {
        expect rows[i].faults == []
        expect rows[i].marks == supports.map(support => match support {
          :contains(piece) => formulas.name(question.table, piece)
          :lacks => "-"
          :unknown => "?"
        })
      }
    }
  }
}

fn expect_same_as_model(case: Case) {
  question = question_of(case)
  answer = analyze(question)
  expected = case.expected()
  expect answer.cutoff == expected.whole.cutoff
  expect answer.fragments.map(one => (one.pieces.size, one.cutoff))
    == expected.fragments.map(one => (one.molecules.size, one.cutoff))
  expect answer.is_complete()
    == (expected.whole.cutoff is none and expected.fragments.all(one => one.cutoff is none))
  expect_rows(question, answer.ranked, expected.kept)
  expect_rows(question, answer.rejected, expected.rejected)
}

test "keeps, ranks and rejects what a plain model does" (case: Case) { expect_same_as_model(case) }

test "agrees with the model on each mass" { expect_same_as_model(model.busy_case(each(1..=140))) }

test "agrees with the model on each mass, with isotope peaks" {
  expect_same_as_model(model.busy_isotope_case(each(1..=140)))
}

// Returns how many formulas are still kept, and how many were moved.
fn expect_only_moves(case: Case) -> (Int, Int) {
  narrowed = analyze(question_of(case))
  plain = analyze(question_of(Case { ..case, spectrum: none }))
  expect narrowed.ranked == plain.ranked.filter(one => narrowed.ranked.has(one))

  moved = plain.ranked.filter(one => not narrowed.ranked.has(one))
  expect narrowed.rejected.map(one => one.name).sorted()
    == (plain.rejected + moved).map(one => one.name).sorted()
  (narrowed.ranked.size, moved.size)
}

test "isotope peaks only move formulas from kept to rejected" (case: Case) {
  _ = expect_only_moves(Case { ..case, rank_isotopes: false })
}

test "the busy cases have formulas that are moved, beside several that stay in order" {
  counts = List.filled_by(140, i => expect_only_moves(model.busy_isotope_case(i + 1)))
  expect counts.count(((kept, moved)) => kept >= 2 and moved >= 1) >= 10
}

// Returns whether the order changed.
fn expect_only_reorders(case: Case) -> Bool {
  switched = analyze(question_of(Case { ..case, rank_isotopes: true }))
  plain = analyze(question_of(Case { ..case, rank_isotopes: false }))
  expect switched.rejected == plain.rejected
  expect switched.ranked.sorted_by(one => one.name[..])
    == plain.ranked.sorted_by(one => one.name[..])
  expect switched.ranked.map(one => one.score()) == plain.ranked.map(one => one.score())
  switched.ranked != plain.ranked
}

test "ranking by the miss only reorders kept formulas with equally many fragments" (case: Case) {
  _ = expect_only_reorders(case)
}

test "many of the busy cases are reordered by the miss" {
  changes = List.filled_by(140, i => expect_only_reorders(model.busy_ranking_case(i + 1)))
  expect changes.count(is_changed => is_changed) >= 40
}
