import random
import ./samples { chnops }

type Pieces = Int where 0 <= it <= 300
type Elements = Int where 1 <= it <= 5
type Spread = Int where 1 <= it <= 12
type Members = Int where 1 <= it <= 200

// The lists are long enough to be halved several times, which the model's fragments seldom are.
test "finds the piece that trying each of them finds" (
  seed: u64,
  size: Pieces,
  elements: Elements,
  spread: Spread,
  sieve_size: Members,
) {
  var rng = random.new(seed)
  table = copy chnops()[..elements]
  pieces = List.filled_by(size, _ => {
    formula = List.filled_by(elements, _ => Count(rng.below(spread)))
    Match { formula, units: List.filled_by(elements, i => formula[i] * table[i].mass.units).sum() }
  })

  group = of_all(pieces, sieve_size)
  for _ in 0..50 {
    formula = List.filled_by(elements, _ => Count(rng.below(spread)))
    expected = pieces.find_where(piece => has_atoms_for(formula, piece.formula)) else size
    expect group.first_part(table, pieces, formula, size) == expected
  }
}
