// A formula is a list of counts, with one for each element of a table, in the table's order.
import ./elements { Count, Element }

pub type Formula = List<Count>

// Writes a formula in Hill order: C and then H if it has carbon, and the rest alphabetically.
pub fn name(table: [Element], formula: [Count]) -> Text {
  require formula.size == table.size

  var parts = List<(Str, Count)>()
  for i, count in formula {
    if count > 0 { parts.push((table[i].symbol, count)) }
  }

  has_carbon = parts.any(((symbol, _)) => symbol == "C")
  parts.sort_by(((symbol, _)) => (not (has_carbon and symbol is "C" | "H"), symbol))

  var text = ""
  for (symbol, count) in parts {
    text.add(symbol)
    if count > 1 { text.add_int(count) }
  }

  text
}
