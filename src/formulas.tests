import ./samples { chnops }

expect name(chnops(), [10, 8, 4, 2, 0, 0]) == "C8H10N4O2"
expect name(chnops(), [2, 0, 0, 4, 0, 1]) == "H2O4S"

test "hydrogen comes second only if there's carbon" {
  table = elements.read_table("symbol,mass,valence,min,max\nH,1,1,0,9\nC,12,4,0,9\nBr,79,1,0,9")
  expect name(table, [3, 1, 1]) == "CH3Br"
  expect name(table, [1, 0, 1]) == "BrH"
}

// In alphabetical order, with symbols that come before, between and after C and H.
const symbols = ["B", "Br", "C", "Ca", "Cl", "F", "H", "He", "O"]

type Pick = Int where 0 <= it < 9

test "a name has each count, in Hill order, however the table is ordered" (
  rows: List<(Pick, Count)>,
) {
  counts = Map.of_pairs(rows)
  var table = List<Element>()
  for pick, _ in counts {
    table.push(Element { symbol: symbols[pick], mass: 1, valence: 1, min: 0, max: 0 })
  }

  has_carbon = (counts.get(2) else 0) > 0
  hill_order = if has_carbon { [2, 6, 0, 1, 3, 4, 5, 7, 8] } else { [0, 1, 2, 3, 4, 5, 6, 7, 8] }
  expected = hill_order.map(pick => match counts.get(pick) else 0 {
    0 => ""
    1 => "{symbols[pick]}"
    count => "{symbols[pick]}{count}"
  })

  expect name(table, counts.values()) == expected.join("")
}
