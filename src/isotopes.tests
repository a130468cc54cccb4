import ./elements { Share }

const carbon = Abundance { symbol: "C", plus1: 1, plus2: 0 }
const oxygen = Abundance { symbol: "O", plus1: 0.5, plus2: 0.25 }

// Carbon dioxide has 2%, and 0.5% plus (0.5 + 0.5 + 0.25) / 100.
expect predict([carbon, oxygen], [1, 2], :plus1).decimal() == "200000000000000"
expect predict([carbon, oxygen], [1, 2], :plus2).decimal() == "51250000000000"

// One atom makes no pair.
expect predict([carbon, oxygen], [1, 0], :plus2).is_zero()

type Few = Int where 0 <= it <= 5

test "a prediction is the sum over each atom and each pair" (rows: List<(Share, Share, Few)>) {
  abundances = rows.map(((plus1, plus2, _)) => Abundance { symbol: "X", plus1, plus2 })
  formula: List<Count> = rows.map(row => Count(row.2))
  var atoms = List<Abundance>()
  for i, count in formula { atoms.grow_by(count, abundances[i]) }

  var plus1 = i128(0), plus2 = i128(0)
  for i, atom in atoms {
    plus1 += atom.plus1.units * 100_000_000
    plus2 += atom.plus2.units * 100_000_000
    for other in atoms[..i] { plus2 += atom.plus1.units * other.plus1.units }
  }

  expect predict(abundances, formula, :plus1).to_i128() == plus1
  expect predict(abundances, formula, :plus2).to_i128() == plus2
}

test "a billion atoms of each of 702 elements, with the largest shares, don't overflow" {
  abundances = List.filled(702, Abundance { symbol: "X", plus1: 1000, plus2: 1000 })
  formula = List.filled(702, Count(1_000_000_000))
  expect predict(abundances, formula, :plus1).decimal() == "70200000000000000000000000000"
  expect predict(abundances, formula, :plus2).decimal()
    == "246401999999719200000000000000000000000000"
}
