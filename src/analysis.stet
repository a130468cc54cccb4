// Answers the user's question: finds the formulas, and ranks them.
import ./elements { Element }
import ./formulas { Formula }
import ./masses { Mass, Tolerance, Units }
import ./search { Budget, Cutoff, Match }

pub data Question { table: List<Element>, mass: Mass, tolerance: Tolerance, budget: Budget }

pub data Candidate {
  formula: Formula,
  name: Text,
  units: Units,
  distance: Units,  // from the measured mass
}

// The candidates are in order, best first.
pub data Answer { candidates: List<Candidate>, cutoff: Cutoff? }

pub fn analyze(question: Question) -> Answer {
  window = masses.window(question.mass, question.tolerance)
  outcome = search.find(question.table, window, question.budget)
  var candidates = outcome.matches.map(found => assess(question, found))
  candidates.sort_by(candidate => (candidate.distance, candidate.name[..]))
  Answer { candidates, cutoff: outcome.cutoff }
}

fn assess(question: Question, found: Match) -> Candidate {
  Candidate {
    formula: found.formula,
    name: formulas.name(question.table, found.formula),
    units: found.units,
    distance: (found.units - question.mass.units).abs(),
  }
}
