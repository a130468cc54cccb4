// Puts an answer into words and tables. Numbers are only ever rounded here, to be shown.
import unicode
import ./analysis { Answer, Candidate, Question }
import ./masses { Daltons, Mass, Units, exact_text }
import ./search { Budget, Cutoff }

type ShownMass = Decimal(6)

pub fn write(question: Question, answer: Answer) -> Text {
  var sections: List<Text> = [summary(question, answer)]
  if not answer.candidates.is_empty() { sections.push(ranking(question, answer.candidates)) }
  sections.join("\n")
}

fn summary(question: Question, answer: Answer) -> Text {
  var text = "Mass {exact_text(question.mass)} Da, within {question.tolerance}: "
  text.add("{answer.candidates.size.with_noun("formula", "formulas")} found.\n")
  if answer.cutoff is some(cutoff) {
    text.add("CUT SHORT {cutoff_text(cutoff, question.budget)}: better formulas may be missing.\n")
  }

  text
}

fn cutoff_text(cutoff: Cutoff, budget: Budget) -> Text {
  match cutoff {
    :too_many_formulas => "at --max-formulas {budget.formulas}"
    :too_many_steps => "at --max-steps {budget.steps}"
  }
}

fn ranking(question: Question, candidates: [Candidate]) -> Text {
  var rows: List<List<Text>> = [["Rank", "Formula", "Mass", "Error/ppm"]]
  for index, candidate in candidates {
    rows.push([
      "{index + 1}",
      candidate.name,
      mass_text(candidate.units),
      error_text(question.mass, candidate.units),
    ])
  }

  unicode.format_table(rows, [:right, :left, :right, :right])
}

fn mass_text(units: Units) -> Text {
  rounded = ShownMass.from_decimal(Daltons.units(units), :half_even) else panic("it's shorter")
  rounded.text()
}

// The error is positive if the measured mass is above the formula's.
fn error_text(measured: Mass, units: Units) -> Text {
  error = measured.units - units
  size = (F64(error.abs()) / F64(measured.units) * 1e6).to_fixed(2)
  if size == "0.00" { size } else if error > 0 { "+{size}" } else { "-{size}" }
}
