import ./samples { chnops, unlimited }

fn support(mass: Mass, formula: [Count], budget: Budget = unlimited) -> Support {
  decompose(chnops(), mass, :absolute(0.02), budget).support(formula)
}

test "a formula needs enough of every element" {
  piece: Formula = [7, 6, 3, 1, 0, 0]
  fragment = decompose(chnops(), 137.058912, :relative(1), unlimited)
  expect fragment.support(piece) == :contains(piece)

  var formula = copy piece
  formula[each(0..4)] -= 1
  expect fragment.support(formula) == :lacks
}

// Water has no carbon, though the table asks for at least one.
expect support(18.0106, [12, 6, 0, 6, 0, 0]) == :contains([2, 0, 0, 1, 0, 0])

test "the closest piece that the formula has the atoms for is chosen" {
  // CO is 27.9949, N2 is 28.0061 and CH2N is 28.0187.
  expect support(28.005, [9, 9, 2, 1, 0, 0]) == :contains([0, 0, 2, 0, 0, 0])
  expect support(28.005, [9, 9, 1, 1, 0, 0]) == :contains([0, 1, 0, 1, 0, 0])
  expect support(28.005, [9, 9, 1, 0, 0, 0]) == :contains([2, 1, 1, 0, 0, 0])
  expect support(28.005, [9, 9, 0, 0, 0, 0]) == :lacks
}

test "a search that was cut short never shows that a formula lacks a fragment" {
  budget = Budget { ..unlimited, formulas: 1 }
  expect support(28.005, [9, 9, 1, 0, 0, 0], budget) == :contains([2, 1, 1, 0, 0, 0])
  expect support(28.005, [0, 9, 0, 1, 0, 0], budget) == :unknown
}
