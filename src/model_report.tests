// What the command has to print for the model's answer. This too calls none of the program's code.
import ./bonding { Fault }
import ./model { Case, Expected, Found, Fraction, Molecule, Row, Whole, atoms }

// The case has just the fragments that count.
pub fn write(case: Case, left_out: [(Whole, Whole)], max_steps: Int, expected: Expected) -> Text {
  margin = case.margin_for_fragments()
  var text = "Mass {case.mass} Da, within {case.margin.text()}: "
  text.add("{counted(expected.kept.size)} kept, {expected.rejected.size} rejected.\n")
  text.add(warning(case, max_steps, expected.whole, "better formulas may be missing"))
  for fragment in expected.fragments {
    text.add("Fragment {fragment.mass} Da, within {margin.text()}: ")
    text.add("{counted(fragment.molecules.size)}.\n")
    text.add(warning(case, max_steps, fragment, "a formula marked ? may contain this fragment"))
  }

  for (mass, earlier) in left_out {
    text.add("Fragment {mass} Da is left out: it's within {margin.text()} of {earlier}.\n")
  }

  for one in case.readings() {
    text.add("Isotope M+{one.shift} {figure(one.value)}%, within {figure(one.allowed)} points.\n")
  }

  if expected.kept.size > 0 { text.add("\n{ranking(case, expected.kept)}") }
  if expected.rejected.size > 0 { text.add("\n{rejections(case, expected)}") }
  text
}

fn counted(formulas: Int) -> Text {
  if formulas == 1 { "1 formula" } else { "{formulas} formulas" }
}

fn figure(percent: Fraction) -> Text {
  below = 100 * percent.top / percent.bottom
  hundredths = [below, below + 1].min_by(
    near => ((near * percent.bottom - 100 * percent.top).abs(), near % 2)
  ) else never
  "{hundredths / 100}.{(hundredths % 100).zero_pad(2)}"
}

fn warning(case: Case, max_steps: Int, found: Found, risk: Str) -> Text {
  match found.cutoff {
    none => ""
    some(:too_many_steps) => "CUT SHORT at --max-steps {max_steps}: {risk}.\n"
    some(:too_many_formulas) =>
      "CUT SHORT at --max-formulas {case.max_formulas else never}: {risk}.\n"
  }
}

fn ranking(case: Case, kept: [Row]) -> Text {
  var header: List<Text> = ["Rank", "Formula", "Mass", "Error/ppm", "DBE"]
  for one in case.readings() { header.push("M+{one.shift}/%") }
  if case.rank_isotopes { header.push("Miss") }
  numbers = [0] + List.filled_by(header.size - 2, i => 2 + i)
  if case.fragments.size > 0 { header.push("Fragments") }
  var lines: List<List<Text>> = [header + case.fragments.map(mass => "{mass}")]
  for i, row in kept {
    var cells: List<Text> = ["{i + 1}"]
    cells.append(first_cells(case, row.molecule))
    cells.push(dbe(row.molecule))
    for one in case.readings() { cells.push(figure(row.molecule.prediction(one.shift))) }
    if case.rank_isotopes { cells.push(figure(case.miss(row.molecule))) }
    if case.fragments.size > 0 { cells.push("{row.score()} of {case.fragments.size}") }
    lines.push(cells + row.marks)
  }

  line_up(lines, numbers)
}

fn rejections(case: Case, expected: Expected) -> Text {
  var lines: List<List<Text>> = [["Rejected", "Mass", "Error/ppm", "Why"]]
  for row in expected.rejected {
    var reasons = row.faults.map(fault => fault_line(fault, row.molecule))
    for one in row.missed {
      prediction = figure(row.molecule.prediction(one.shift))
      reasons.push("isotopes: M+{one.shift} would be {prediction}%, not {figure(one.value)}%")
    }

    if row.faults.is_empty() and not case.has_enough_fragments(row) {
      reasons.push("min-fragments: has {row.score()} of the {case.min_fragments} required")
      for i, mark in row.marks {
        if mark == "-" { reasons.push(lack_line(expected.fragments[i], row.molecule)) }
      }
    }

    lines.push(first_cells(case, row.molecule) + [reasons[0]])
    for reason in reasons[1..] { lines.push(["", "", "", reason]) }
  }

  line_up(lines, [1, 2])
}

fn first_cells(case: Case, molecule: Molecule) -> List<Text> {
  // No mass of the model's puts an error exactly halfway between two hundredths.
  error = case.mass - molecule.mass
  hundredths = (200_000_000 * error.abs() + case.mass) / (2 * case.mass)
  sign = if error > 0 { "+" } else if error < 0 { "-" } else { "" }
  ppm = "{sign}{hundredths / 100}.{(hundredths % 100).zero_pad(2)}"
  [molecule.name(), "{molecule.mass}.000000", ppm]
}

fn dbe(molecule: Molecule) -> Text { "{F64(molecule.twice_dbe()) / 2.0}" }

fn fault_line(fault: Fault, molecule: Molecule) -> Text {
  valences = molecule.valences().sorted().reversed()
  match fault {
    :breaks(:parity) => "parity: the valences add up to {valences.sum()}, which is odd"
    :breaks(:connected) => "connected: {valences.size} atoms need {valences.size - 1} bonds"
      + " but can form {valences.sum() / 2}"
    :breaks(:partners) =>
      "partners: one atom has valence {valences[0]} and the rest add up to {valences[1..].sum()}"
    :dbe_below(least) => "min-dbe: {dbe(molecule)} is below {least}"
    :dbe_above(most) => "max-dbe: {dbe(molecule)} is above {most}"
  }
}

fn lack_line(fragment: Found, molecule: Molecule) -> Text {
  [piece, ..] = fragment.molecules else return "  lacks {fragment.mass}: no formula has that mass"
  var needs = List<Text>()
  for i, atom in atoms {
    missing = piece.counts[i] - molecule.counts[i]
    if missing > 0 { needs.push("{missing} more {atom.symbol}") }
  }

  "  lacks {fragment.mass}: its closest formula, {piece.name()}, needs {needs.join(", ")}"
}

fn line_up(lines: [List<Text>], right_aligned: [Int]) -> Text {
  widths = List.filled_by(lines[0].size, i => lines.map(cells => cells[i].size).max() else never)
  var text = ""
  for cells in lines {
    padded = List.filled_by(cells.size, i => {
      if right_aligned.has(i) { cells[i].pad_start(widths[i]) } else { cells[i].pad_end(widths[i]) }
    })

    text.add("{padded.join("  ").trim_end()}\n")
  }

  text
}
