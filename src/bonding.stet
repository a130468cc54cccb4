// Checks whether a formula's atoms could be bonded into one molecule.
//
// An atom has as many bond ends as its valence. By Senior's theorem, a formula passes all three
// rules just when its ends can be paired so that the atoms are joined and none is bonded to itself.
import ./elements { Count, Element }

pub type Rule = parity | connected | partners

// A DBE, or double bond equivalent, is a ring or a double bond.
pub data Checks { skipped: List<Rule> = [], min_dbe: u32? = none, max_dbe: u32? = none }

pub type Fault = breaks(Rule) | dbe_below(u32) | dbe_above(u32)

pub data Bonds { atoms: Int, ends: Int, top_valence: Int }

pub spec fn describes(bonds: Bonds, table: [Element], formula: [Count]) -> Bool {
  formula.size == table.size
    and bonds.atoms == formula.sum()
    and bonds.ends == range_list(0, formula.size).sum(i => formula[i] * table[i].valence)
    and bonds.top_valence == top_valence(table, formula, formula.size)
}

// The greatest valence among the formula's atoms of the first `end` elements.
pub spec fn top_valence(table: [Element], formula: [Count], end: Int) -> Int {
  if end <= 0 or end > table.size or end > formula.size { return 0 }
  max(
    top_valence(table, formula, end - 1),
    if formula[end - 1] > 0 { table[end - 1].valence } else { 0 },
  )
}

// The checks as a textbook states them.
pub spec fn has_fault(bonds: Bonds, checks: Checks, fault: Fault) -> Bool {
  match fault {
    :breaks(rule) => not checks.skipped.has(rule) and match rule {
      :parity => bonds.ends % 2 != 0
      :connected => bonds.ends < 2 * (bonds.atoms - 1)
      :partners => bonds.ends < 2 * bonds.top_valence
    }
    :dbe_below(least) => checks.min_dbe == least and 2 + bonds.ends - 2 * bonds.atoms < 2 * least
    :dbe_above(most) => checks.max_dbe == most and 2 + bonds.ends - 2 * bonds.atoms > 2 * most
  }
}

pub fn count_bonds(table: [Element], formula: [Count]) -> Bonds {
  require formula.size == table.size
  claim describes(result, table, formula)

  var bonds = Bonds { atoms: 0, ends: 0, top_valence: 0 }
  for i, count in formula {
    bonds.atoms += count
    bonds.ends += count * table[i].valence
    if count > 0 { bonds.top_valence = max(bonds.top_valence, table[i].valence) }
  }

  bonds
}

// The ends that are left once the atoms are joined in a tree. That's twice the DBE.
pub fn Bonds.spare_ends(self) -> Int { @ends - 2 * (@atoms - 1) }

fn Bonds.meets(self, rule: Rule) -> Bool {
  match rule {
    :parity => @ends % 2 == 0
    :connected => @spare_ends() >= 0
    :partners => @ends - @top_valence >= @top_valence
  }
}

pub fn faults(bonds: Bonds, checks: Checks) -> List<Fault> {
  claim every fault: Fault { result.has(fault) == has_fault(bonds, checks, fault) }

  var found = List<Fault>()
  for rule in Rule.all {
    if not checks.skipped.has(rule) and not bonds.meets(rule) { found.push(:breaks(rule)) }
  }

  spare = bonds.spare_ends()
  if checks.min_dbe is some(least) and spare < 2 * Int(least) { found.push(:dbe_below(least)) }
  if checks.max_dbe is some(most) and spare > 2 * Int(most) { found.push(:dbe_above(most)) }
  found
}
