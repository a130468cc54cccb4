// Answers the user's question: finds the formulas, checks them and ranks them.
import ./bonding { Bonds, Checks, Fault }
import ./elements { Count, Element }
import ./formulas { Formula }
import ./fragments { Fragment, Support }
import ./masses { Mass, Tolerance, Units }
import ./search { Budget, Cutoff, Match }

pub data Question {
  table: List<Element>,
  mass: Mass,
  tolerance: Tolerance,
  fragment_masses: List<Mass>,
  fragment_tolerance: Tolerance,
  checks: Checks,
  min_fragments: Size,
  budget: Budget,
}

// A list of supports has one for each fragment.
pub type Verdict =
  | kept(List<Support>)
  | too_few_fragments(List<Support>)
  | badly_bonded(List<Fault>)

pub data Candidate {
  formula: Formula,
  name: Text,
  units: Units,
  distance: Units,  // from the measured mass
  bonds: Bonds,
  verdict: Verdict,
}

// The number of fragments that support the formula.
pub fn Candidate.score(self) -> Int {
  match @verdict {
    :kept(supports) | :too_few_fragments(supports) => supports.count(one => one is :contains(_))
    :badly_bonded(_) => 0
  }
}

// The ranked and the rejected formulas are each in order, best first.
pub data Answer {
  ranked: List<Candidate>,
  rejected: List<Candidate>,
  cutoff: Cutoff?,  // of the search for the whole molecule
  fragments: List<Fragment>,
}

pub fn Answer.is_complete(self) -> Bool {
  @cutoff is none and @fragments.all(fragment => fragment.cutoff is none)
}

pub fn analyze(question: Question) -> Answer {
  window = masses.window(question.mass, question.tolerance)
  outcome = search.find(question.table, window, question.budget)
  decomposed = question.fragment_masses.map(mass => {
    fragments.decompose(question.table, mass, question.fragment_tolerance, question.budget)
  })

  var candidates = outcome.matches.map(found => assess(question, decomposed, found))
  candidates.sort_by(candidate => (-candidate.score(), candidate.distance, candidate.name[..]))
  Answer {
    ranked: candidates.filter(candidate => candidate.verdict is :kept(_)),
    rejected: candidates.filter(candidate => candidate.verdict is not :kept(_)),
    cutoff: outcome.cutoff,
    fragments: decomposed,
  }
}

fn assess(question: Question, decomposed: [Fragment], found: Match) -> Candidate {
  bonds = bonding.count_bonds(question.table, found.formula)
  Candidate {
    formula: found.formula,
    name: formulas.name(question.table, found.formula),
    units: found.units,
    distance: (found.units - question.mass.units).abs(),
    bonds,
    verdict: judge(question, decomposed, found.formula, bonds),
  }
}

fn judge(question: Question, decomposed: [Fragment], formula: [Count], bonds: Bonds) -> Verdict {
  // Most formulas end here, which saves trying every piece of every fragment on them.
  faults = bonding.faults(bonds, question.checks)
  if not faults.is_empty() { return :badly_bonded(faults) }

  // A fragment whose search was cut short gets the benefit of the doubt.
  supports = decomposed.map(fragment => fragment.support(formula))
  possible = supports.count(support => support is not :lacks)
  if possible < question.min_fragments { :too_few_fragments(supports) } else { :kept(supports) }
}
