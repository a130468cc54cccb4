// Predicts the peaks one and two daltons above a molecule's, M+1 and M+2.
//
// The largest tables and counts give predictions that don't fit in 128 bits, so they're big
// integers.
import big { Integer }
import ./elements { Abundance, Count }

pub table Shift | label: Str {
  plus1         | "M+1"
  plus2         | "M+2"
}

// A prediction is a whole number of 10^-14 percent, which holds the product of two shares divided
// by 100. A share is a whole number of 10^-6 percent.
const units_per_share = 100_000_000

fn predict(abundances: [Abundance], formula: [Count], shift: Shift) -> Integer {
  require formula.size == abundances.size
  claim result.value() == predicted(atoms_of(abundances, formula, formula.size), shift)

  var ones = Integer.from_int(0), twos = Integer.from_int(0), pairs = Integer.from_int(0)
  for i, count in formula {
    if count == 0 { continue }

    // These atoms pair with each other, and with all the earlier ones.
    share = abundances[i].plus1.units
    own_pairs = Integer.from_int(count * (count - 1) / 2).mul_int(share * share)
    pairs = pairs.add(own_pairs).add(ones.mul_int(count * share))
    ones = ones.add_int(count * share)
    twos = twos.add_int(count * abundances[i].plus2.units)
  }

  match shift {
    :plus1 => ones.mul_int(units_per_share)
    :plus2 => twos.mul_int(units_per_share).add(pairs)
  }
}

// The rest of this file defines the terms that the claims use.

// Has one item for each of the formula's atoms of the first `end` elements.
pub spec fn atoms_of(abundances: [Abundance], formula: [Count], end: Int) -> [Abundance] {
  if end <= 0 or end > abundances.size or end > formula.size { return [] }
  atoms_of(abundances, formula, end - 1)
    + range_list(0, formula[end - 1]).map(_ => abundances[end - 1])
}

// The prediction, atom by atom, in units of 10^-14 percent.
pub spec fn predicted(atoms: [Abundance], shift: Shift) -> Int {
  match shift {
    :plus1 => 100_000_000 * atoms.sum(atom => atom.plus1.units)
    :plus2 => 100_000_000 * atoms.sum(atom => atom.plus2.units) + pair_products(atoms)
  }
}

// Adds up, for each pair of the atoms, the product of their plus1.
pub spec fn pair_products(atoms: [Abundance]) -> Int {
  last = atoms.last() else return 0
  others = atoms[..atoms.size - 1]
  pair_products(others) + last.plus1.units * others.sum(atom => atom.plus1.units)
}
