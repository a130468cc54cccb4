// Puts an answer into words and tables. Numbers are only ever rounded here, to be shown.
part proofs/report

import big { Integer }
import unicode
import ./analysis { Answer, Candidate, Question, contained, is_cut_short, is_rejected }
import ./bonding { Bonds, Fault }
import ./formulas
import ./fragments { Fragment, Support }
import ./isotopes { Isotopes, Peak }
import ./masses { Daltons, Mass, Units, exact_text }
import ./search { Budget, Cutoff }

type ShownMass = Decimal(6)

const rejection_alignments: List<unicode.Align> = [:left, :right, :right, :left]

pub fn write(question: Question, answer: Answer) -> Text {
  claim if is_cut_short(answer) { result.contains("\nCUT SHORT ") }
  claim result.starts_with(summary(question, answer))
  claim if answer.ranked.size > 0 { result.contains(ranking(question, answer.ranked)) }
  claim if answer.rejected.size > 0 {
    result.contains(unicode.format_table(rejection_rows(question, answer), rejection_alignments))
  }

  var sections: List<Text> = [summary(question, answer)]
  if not answer.ranked.is_empty() { sections.push(ranking(question, answer.ranked)) }
  if not answer.rejected.is_empty() {
    sections.push(unicode.format_table(rejection_rows(question, answer), rejection_alignments))
  }

  sections.join("\n")
}

fn summary(question: Question, answer: Answer) -> Text {
  claim if is_cut_short(answer) { result.contains("\nCUT SHORT ") }

  var text = "Mass {exact_text(question.mass)} Da, within {question.tolerance}: "
  text.add("{answer.ranked.size.with_noun("formula", "formulas")} kept, ")
  text.add("{answer.rejected.size.with_commas()} rejected.\n")
  if answer.cutoff is some(cutoff) {
    spec start = text.size
    text.add("CUT SHORT {cutoff_text(cutoff, question.budget)}: better formulas may be missing.\n")
    proof starts_a_warning(text, start)
  }

  for i, fragment in answer.fragments {
    invariant if answer.cutoff is not none
        or any one in answer.fragments[..i] { one.cutoff is not none } {
      text.contains("\nCUT SHORT ")
    }

    text.add(fragment_summary(question, fragment))
  }

  text + repeat_summary(question) + isotope_summary(question)
}

fn fragment_summary(question: Question, fragment: Fragment) -> Text {
  claim if fragment.cutoff is not none { result.contains("\nCUT SHORT ") }

  var text = "Fragment {exact_text(fragment.mass)} Da, within {question.fragment_tolerance}: "
  text.add("{fragment.pieces.size.with_noun("formula", "formulas")}.\n")
  if fragment.cutoff is some(cutoff) {
    spec start = text.size
    text.add("CUT SHORT {cutoff_text(cutoff, question.budget)}: ")
    text.add("a formula marked ? may contain this fragment.\n")
    proof starts_a_warning(text, start)
  }

  text
}

fn repeat_summary(question: Question) -> Text {
  var text = ""
  for repeat in question.left_out {
    text.add("Fragment {exact_text(repeat.mass)} Da is left out: ")
    text.add("it's within {question.fragment_tolerance} of {exact_text(repeat.earlier)}.\n")
  }

  text
}

fn isotope_summary(question: Question) -> Text {
  measured = question.isotopes.measured() else return ""
  var text = ""
  for peak in measured.heights.peaks {
    text.add("Isotope {peak.shift.label} {figure_text(measured.rounded_value(peak))}%, ")
    text.add("within {figure_text(measured.rounded_margin(peak))} points.\n")
  }

  text
}

fn cutoff_text(cutoff: Cutoff, budget: Budget) -> Text {
  match cutoff {
    :too_many_formulas => "at --max-formulas {budget.formulas}"
    :too_many_steps => "at --max-steps {budget.steps}"
  }
}

// A column of the ranking. A fragment is known by its place among those that count.
type Column =
  | rank
  | formula
  | mass
  | error
  | dbe
  | prediction(Isotopes, Peak)
  | miss(Isotopes)
  | score
  | piece(fragment: Size)

fn ranking_columns(question: Question) -> List<Column> {
  claim result.size >= 5 and result[..5] == [:rank, :formula, :mass, :error, :dbe]
  claim if question.isotopes.measured() is some(measured) {
    every i, peak in measured.heights.peaks { result.get(5 + i) == :prediction(measured, peak) }
  }

  spec after_peaks = 5 + (question.isotopes.measured()?.heights.peaks.size else 0)
  claim if question.isotopes is :reject_and_rank(measured) {
    result.get(after_peaks) == :miss(measured)
  }

  spec score = after_peaks + if question.isotopes is :reject_and_rank(_) { 1 } else { 0 }
  spec fragments = question.fragment_masses.size
  claim if fragments > 0 {
    result.size == score + 1 + fragments
      and result[score] == :score
      and every i in 0..fragments { result[score + 1 + i] == :piece(i) }
  }

  var columns: List<Column> = [:rank, :formula, :mass, :error, :dbe]
  if question.isotopes.measured() is some(measured) {
    for peak in measured.heights.peaks { columns.push(:prediction(measured, peak)) }
  }

  if question.isotopes is :reject_and_rank(measured) { columns.push(:miss(measured)) }
  if not question.fragment_masses.is_empty() { columns.push(:score) }
  for i in 0..question.fragment_masses.size { columns.push(:piece(i)) }

  columns
}

fn Column.heading(self, question: Question) -> Text {
  claim if self is :prediction(_, peak) { result == "{peak.shift.label}/%" }
  claim if self is :miss(_) { result == "Miss" }
  claim if self is :piece(fragment) { result == exact_text(question.fragment_masses[fragment]) }

  match self {
    :rank => "Rank"
    :formula => "Formula"
    :mass => "Mass"
    :error => "Error/ppm"
    :dbe => "DBE"
    :prediction(_, peak) => "{peak.shift.label}/%"
    :miss(_) => "Miss"
    :score => "Fragments"
    :piece(fragment) => exact_text(question.fragment_masses[fragment])
  }
}

fn Column.alignment(self) -> unicode.Align {
  match self {
    :rank | :mass | :error | :dbe | :prediction(_, _) | :miss(_) => :right
    :formula | :score | :piece(_) => :left
  }
}

fn Column.cell(self, question: Question, rank: Int, candidate: Candidate) -> Text {
  // A row has the formula's own name and numbers, and under each fragment its own piece.
  claim candidate.verdict is :kept(supports)
    and result == match self {
      :rank => "{rank}"
      :formula => candidate.name
      :mass => mass_text(candidate.units)
      :error => error_text(question.mass, candidate.units)
      :dbe => halved(2 + candidate.bonds.ends - 2 * candidate.bonds.atoms)
      :prediction(measured, peak) => prediction_text(measured, candidate, peak)
      :miss(measured) => miss_text(measured, candidate)
      :score => "{contained(candidate)} of {supports.size}"
      :piece(fragment) => support_text(question, supports[fragment])
    }

  :kept(supports) = candidate.verdict else panic("only kept formulas are ranked")
  match self {
    :rank => "{rank}"
    :formula => candidate.name
    :mass => mass_text(candidate.units)
    :error => error_text(question.mass, candidate.units)
    :dbe => halved(candidate.bonds.spare_ends())
    :prediction(measured, peak) => prediction_text(measured, candidate, peak)
    :miss(measured) => miss_text(measured, candidate)
    :score => "{candidate.score()} of {supports.size}"
    :piece(fragment) => support_text(question, supports[fragment])
  }
}

fn ranking(question: Question, candidates: [Candidate]) -> Text {
  claim result == unicode.format_table(
    ranking_rows(question, ranking_columns(question), candidates),
    ranking_columns(question).map(column => column.alignment()),
  )

  columns = ranking_columns(question)
  rows = ranking_rows(question, columns, candidates)
  unicode.format_table(rows, columns.map(column => column.alignment()))
}

fn ranking_rows(
  question: Question,
  columns: [Column],
  candidates: [Candidate],
) -> List<List<Text>> {
  // Below the headings, each formula has one row, in order and numbered from 1.
  claim result.size == 1 + candidates.size
  claim result[0] == columns.map(column => column.heading(question))
  claim every i, candidate in candidates {
    result[i + 1] == columns.map(column => column.cell(question, i + 1, candidate))
  }

  var rows: List<List<Text>> = [columns.map(column => column.heading(question))]
  for i, candidate in candidates {
    rows.push(columns.map(column => column.cell(question, i + 1, candidate)))
  }

  rows
}

fn support_text(question: Question, support: Support) -> Text {
  claim if support is :contains(piece) { result == formulas.name(question.table, piece) }
  claim if support is :lacks { result == "-" }
  claim if support is :unknown { result == "?" }

  match support {
    :contains(piece) => formulas.name(question.table, piece)
    :lacks => "-"
    :unknown => "?"
  }
}

fn rejection_rows(question: Question, answer: Answer) -> List<List<Text>> {
  // Below the header are the rows of each rejected formula, in order, and no others.
  claim result.size >= 1
  claim result[1..]
    == answer.rejected.flat_map(one => rejected_rows(question, answer.fragments, one))

  var rows: List<List<Text>> = [["Rejected", "Mass", "Error/ppm", "Why"]]
  rows.append(answer.rejected.flat_map(one => rejected_rows(question, answer.fragments, one)))
  rows
}

fn rejected_rows(
  question: Question,
  decomposed: [Fragment],
  candidate: Candidate,
) -> List<List<Text>> {
  // Each reason has a row, and only the first of them names the formula.
  claim result.size == reasons(question, decomposed, candidate).size
  claim every i, reason in reasons(question, decomposed, candidate) {
    result[i].size == 4 and result[i][3] == reason and if i > 0 { result[i][0] == "" }
  }

  claim if is_rejected(candidate.verdict) {
    result.size > 0
      and result[0][0] == candidate.name
      and result[0][1] == mass_text(candidate.units)
      and result[0][2] == error_text(question.mass, candidate.units)
  }

  var row: List<Text> = [
    candidate.name,
    mass_text(candidate.units),
    error_text(question.mass, candidate.units),
  ]

  var rows = List<List<Text>>()
  spec first = row
  for i, reason in reasons(question, decomposed, candidate) {
    invariant rows.size == i and row.size == 3
    invariant if i == 0 { row == first } else { rows[0][..3] == first and row[0] == "" }

    row.push(reason)
    rows.push(replace(edit row, ["", "", ""]))
  }

  rows
}

// A reason starts with the name of a rule or an option, so that the user knows what to change.
fn reasons(question: Question, decomposed: [Fragment], candidate: Candidate) -> List<Text> {
  claim if candidate.verdict is :badly_bonded(faults) {
    result.size == faults.size
      and every i, fault in faults { result[i] == fault_text(fault, candidate.bonds) }
  }

  // Each peak that doesn't fit has a line, and any lines about fragments follow.
  claim if candidate.verdict is :mismatched(supports, mismatch) {
    result.size >= mismatch.peaks.size
      and (every i, peak in mismatch.peaks { result[i] == misfit_text(question, candidate, peak) })
      and if mismatch.has_too_few_fragments {
        result[mismatch.peaks.size..] == shortage_lines(question, decomposed, candidate, supports)
      } else {
        result.size == mismatch.peaks.size
      }
  }

  match candidate.verdict {
    :kept(_) => panic("only rejected formulas have reasons")
    :badly_bonded(faults) => faults.map(fault => fault_text(fault, candidate.bonds))
    :mismatched(supports, mismatch) => {
      var lines = mismatch.peaks.map(peak => misfit_text(question, candidate, peak))
      if mismatch.has_too_few_fragments {
        lines.append(shortage_lines(question, decomposed, candidate, supports))
      }

      lines
    }
  }
}

fn misfit_text(question: Question, candidate: Candidate, peak: Peak) -> Text {
  claim result.starts_with("isotopes: {peak.shift.label} would be ")

  measured = question.isotopes.measured() else panic("only a peak that was given can be missed")
  prediction = prediction_text(measured, candidate, peak)
  value = figure_text(measured.rounded_value(peak))
  "isotopes: {peak.shift.label} would be {prediction}%, not {value}%"
}

fn shortage_lines(
  question: Question,
  decomposed: [Fragment],
  candidate: Candidate,
  supports: [Support],
) -> List<Text> {
  // The first line is followed by one for each fragment that's lacking, and none that's unknown.
  claim result.size > 0 and result[0].starts_with("min-fragments: has {contained(candidate)} of")
  claim if supports.size == decomposed.size {
    result.size == 1 + supports.count(support => support is :lacks)
      and every i, fragment in decomposed {
        if supports[i] is :lacks { result.has(lack_text(question, fragment, candidate)) }
      }
  }

  var lines: List<Text> = [
    "min-fragments: has {candidate.score()} of the {question.min_fragments} required",
  ]

  for i, fragment in decomposed {
    if supports[i] is :lacks { lines.push(lack_text(question, fragment, candidate)) }
  }

  lines
}

fn lack_text(question: Question, fragment: Fragment, candidate: Candidate) -> Text {
  claim result.starts_with("  lacks {exact_text(fragment.mass)}: ")

  start = "  lacks {exact_text(fragment.mass)}"
  closest = fragment.pieces.first() else return "{start}: no formula has that mass"
  var needs = List<Text>()
  for i, count in closest.formula {
    if count > candidate.formula[i] {
      needs.push("{count - candidate.formula[i]} more {question.table[i].symbol}")
    }
  }

  name = formulas.name(question.table, closest.formula)
  "{start}: its closest formula, {name}, needs {needs.join(", ")}"
}

fn fault_text(fault: Fault, bonds: Bonds) -> Text {
  claim match fault {
    :breaks(rule) => result.starts_with("{rule.name}: ")
    :dbe_below(_) => result.starts_with("min-dbe: ")
    :dbe_above(_) => result.starts_with("max-dbe: ")
  }

  match fault {
    :breaks(:parity) => "parity: the valences add up to {bonds.ends}, which is odd"
    :breaks(:connected) =>
      "connected: {bonds.atoms} atoms need {bonds.atoms - 1} bonds but can form {bonds.ends / 2}"
    :breaks(:partners) => {
      others = bonds.ends - bonds.top_valence
      "partners: one atom has valence {bonds.top_valence} and the rest add up to {others}"
    }
    :dbe_below(least) => "min-dbe: {halved(bonds.spare_ends())} is below {least}"
    :dbe_above(most) => "max-dbe: {halved(bonds.spare_ends())} is above {most}"
  }
}

fn prediction_text(measured: Isotopes, candidate: Candidate, peak: Peak) -> Text {
  figure_text(measured.rounded_prediction(candidate.formula, peak))
}

fn miss_text(measured: Isotopes, candidate: Candidate) -> Text {
  figure_text(measured.rounded_miss(candidate.formula))
}

fn figure_text(hundredths: Integer) -> Text {
  digits = hundredths.decimal().pad_start(3, '0')
  "{digits[..digits.size - 2]}.{digits[digits.size - 2..]}"
}

fn halved(number: Int) -> Text {
  sign = if number < 0 { "-" } else { "" }
  half = if number % 2 == 0 { "" } else { ".5" }
  "{sign}{number.abs() / 2}{half}"
}

fn mass_text(units: Units) -> Text {
  rounded = ShownMass.from_decimal(Daltons.units(units), :half_even) else panic("it's shorter")
  rounded.text()
}

// The error is positive if the measured mass is above the formula's.
fn error_text(measured: Mass, units: Units) -> Text {
  error = measured.units - units
  scaled = i128(error.abs()) * 100_000_000
  var hundredths = scaled / measured.units

  // A half goes to the even digit, as it does in a mass.
  excess = 2 * (scaled % measured.units) - measured.units
  if excess > 0 or (excess == 0 and hundredths % 2 == 1) { hundredths += 1 }

  sign = if hundredths == 0 { "" } else if error > 0 { "+" } else { "-" }
  "{sign}{hundredths / 100}.{Int(hundredths % 100).zero_pad(2)}"
}
