// Answers the user's question: finds the formulas, checks them and ranks them.
import ./bonding { Bonds, Checks, Fault }
import ./elements { Element }
import ./formulas { Formula }
import ./fragments { Fragment, Support }
import ./masses { Mass, Tolerance, Units }
import ./search { Budget, Cutoff, Match }

pub data Question {
  table: List<Element>,
  mass: Mass,
  tolerance: Tolerance,
  fragment_masses: List<Mass>,
  fragment_tolerance: Tolerance,
  checks: Checks,
  budget: Budget,
}

pub data Candidate {
  formula: Formula,
  name: Text,
  units: Units,
  distance: Units,  // from the measured mass
  bonds: Bonds,
  supports: List<Support>,  // one for each fragment
  faults: List<Fault>,
}

pub fn Candidate.score(self) -> Int { @supports.count(support => support is :contains(_)) }

fn Candidate.is_rejected(self) -> Bool { not @faults.is_empty() }

// The ranked and the rejected formulas are each in order, best first.
pub data Answer {
  ranked: List<Candidate>,
  rejected: List<Candidate>,
  cutoff: Cutoff?,  // of the search for the whole molecule
  fragments: List<Fragment>,
}

pub fn Answer.is_complete(self) -> Bool {
  @cutoff is none and @fragments.all(fragment => fragment.cutoff is none)
}

pub fn analyze(question: Question) -> Answer {
  window = masses.window(question.mass, question.tolerance)
  outcome = search.find(question.table, window, question.budget)
  decomposed = question.fragment_masses.map(mass => {
    fragments.decompose(question.table, mass, question.fragment_tolerance, question.budget)
  })

  var candidates = outcome.matches.map(found => assess(question, decomposed, found))
  candidates.sort_by(candidate => (-candidate.score(), candidate.distance, candidate.name[..]))
  Answer {
    ranked: candidates.filter(candidate => not candidate.is_rejected()),
    rejected: candidates.filter(candidate => candidate.is_rejected()),
    cutoff: outcome.cutoff,
    fragments: decomposed,
  }
}

fn assess(question: Question, decomposed: [Fragment], found: Match) -> Candidate {
  bonds = bonding.count_bonds(question.table, found.formula)
  Candidate {
    formula: found.formula,
    name: formulas.name(question.table, found.formula),
    units: found.units,
    distance: (found.units - question.mass.units).abs(),
    bonds,
    supports: decomposed.map(fragment => fragment.support(found.formula)),
    faults: bonding.faults(bonds, question.checks),
  }
}
