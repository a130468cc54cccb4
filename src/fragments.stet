// Decides whether a formula can contain a fragment.
import ./elements { Count, Element }
import ./formulas { Formula }
import ./masses { Mass, Tolerance }
import ./search { Budget, Cutoff, Match }

// The pieces are the formulas that fit the fragment's mass, closest first.
pub data Fragment { mass: Mass, pieces: List<Match>, cutoff: Cutoff? }

// It's unknown if no piece that was found will do, but the search for them was cut short.
pub type Support = contains(Formula) | lacks | unknown

pub fn decompose(table: [Element], mass: Mass, tolerance: Tolerance, budget: Budget) -> Fragment {
  // The least counts are for the whole molecule, and a piece of it may have fewer.
  relaxed = table.map(element => Element { ..element, min: 0 })
  outcome = search.find(relaxed, masses.window(mass, tolerance), budget)
  pieces = outcome.matches.sorted_by(piece => (piece.units - mass.units).abs())
  Fragment { mass, pieces, cutoff: outcome.cutoff }
}

fn fits_in(piece: [Count], formula: [Count]) -> Bool {
  require piece.size == formula.size

  for i, count in piece {
    if count > formula[i] { return false }
  }

  true
}

// Gives the closest piece that the formula has the atoms for.
pub fn Fragment.support(self, formula: [Count]) -> Support {
  for piece in @pieces {
    if fits_in(piece.formula, formula) { return :contains(piece.formula) }
  }

  if @cutoff is none { :lacks } else { :unknown }
}
