// Answers the user's question: finds the formulas, checks them and ranks them.
import ./bonding { Bonds, Checks, Fault }
import ./elements { Element }
import ./formulas { Formula }
import ./masses { Mass, Tolerance, Units }
import ./search { Budget, Cutoff, Match }

pub data Question {
  table: List<Element>,
  mass: Mass,
  tolerance: Tolerance,
  checks: Checks,
  budget: Budget,
}

pub data Candidate {
  formula: Formula,
  name: Text,
  units: Units,
  distance: Units,  // from the measured mass
  bonds: Bonds,
  faults: List<Fault>,
}

fn Candidate.is_rejected(self) -> Bool { not @faults.is_empty() }

// Both lists are in order, best first.
pub data Answer { ranked: List<Candidate>, rejected: List<Candidate>, cutoff: Cutoff? }

pub fn analyze(question: Question) -> Answer {
  window = masses.window(question.mass, question.tolerance)
  outcome = search.find(question.table, window, question.budget)
  var candidates = outcome.matches.map(found => assess(question, found))
  candidates.sort_by(candidate => (candidate.distance, candidate.name[..]))
  Answer {
    ranked: candidates.filter(candidate => not candidate.is_rejected()),
    rejected: candidates.filter(candidate => candidate.is_rejected()),
    cutoff: outcome.cutoff,
  }
}

fn assess(question: Question, found: Match) -> Candidate {
  bonds = bonding.count_bonds(question.table, found.formula)
  Candidate {
    formula: found.formula,
    name: formulas.name(question.table, found.formula),
    units: found.units,
    distance: (found.units - question.mass.units).abs(),
    bonds,
    faults: bonding.faults(bonds, question.checks),
  }
}
