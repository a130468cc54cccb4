// Why an element's atoms can be added to a prediction all at once.
part of isotopes

proof fn adding_like_atoms(atoms: [Abundance], added: Abundance, count: Int) {
  require count >= 0

  spec all = with_more(atoms, added, count)
  spec share = added.plus1.units
  spec ones = atoms.sum(atom => atom.plus1.units)
  claim all.sum(atom => atom.plus1.units) == ones + count * share
  claim all.sum(atom => atom.plus2.units)
    == atoms.sum(atom => atom.plus2.units) + count * added.plus2.units
  claim pair_products(all)
    == pair_products(atoms) + count * (count - 1) / 2 * (share * share) + ones * (count * share)

  if count > 0 {
    adding_like_atoms(atoms, added, count - 1)
    prove count * (count - 1) / 2 == (count - 1) * (count - 2) / 2 + (count - 1)
  }
}
