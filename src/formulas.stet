// A formula is a list of counts, with one for each element of a table, in the table's order.
import ./elements { Count, Element }
import ./masses { Mass, Tolerance, Window, is_within_tolerance }

pub type Formula = List<Count>

// The exact mass, in units, of a formula's atoms of the elements from `start` on.
pub spec fn units_from(table: [Element], formula: [Count], start: Int) -> Int {
  decreases table.size - start
  claim result >= 0

  if start < 0 or start >= table.size or start >= formula.size { return 0 }
  formula[start] * table[start].mass.units + units_from(table, formula, start + 1)
}

pub spec fn units_of(table: [Element], formula: [Count]) -> Int { units_from(table, formula, 0) }

pub spec fn is_within_limits(table: [Element], formula: [Count]) -> Bool {
  formula.size == table.size
    and every i in 0..table.size { table[i].min <= formula[i] <= table[i].max }
}

pub spec fn fits(table: [Element], window: Window, formula: [Count]) -> Bool {
  is_within_limits(table, formula) and window.low <= units_of(table, formula) <= window.high
}

// Whether the formula has some atoms, and their exact mass is close enough to the measured one.
pub spec fn weighs(table: [Element], formula: [Count], mass: Mass, tolerance: Tolerance) -> Bool {
  units_of(table, formula) > 0 and is_within_tolerance(units_of(table, formula), mass, tolerance)
}

// The piece needs no more of any element than the formula has.
pub spec fn is_part_of(piece: [Count], formula: [Count]) -> Bool {
  piece.size == formula.size and every i in 0..piece.size { piece[i] <= formula[i] }
}

pub fn has_atoms_for(formula: [Count], piece: [Count]) -> Bool {
  require piece.size == formula.size
  claim result == is_part_of(piece, formula)

  for i, count in piece {
    if count > formula[i] { return false }
  }

  true
}

// Writes a formula in Hill order: C and then H if it has carbon, and the rest alphabetically.
pub fn name(table: [Element], formula: [Count]) -> Text {
  require formula.size == table.size

  var parts = List<(Str, Count)>()
  for i, count in formula {
    if count > 0 { parts.push((table[i].symbol, count)) }
  }

  has_carbon = parts.any(((symbol, _)) => symbol == "C")
  parts.sort_by(((symbol, _)) => (not (has_carbon and symbol is "C" | "H"), symbol))

  var text = ""
  for (symbol, count) in parts {
    text.add(symbol)
    if count > 1 { text.add_int(count) }
  }

  text
}
