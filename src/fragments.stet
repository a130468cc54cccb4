// Decides whether a formula can contain a fragment.
import ./elements { Count, Element }
import ./formulas { Formula, units_from, weighs }
import ./masses { Mass, Tolerance }
import ./search { Budget, Cutoff, Match }

// The pieces are the formulas that fit the fragment's mass, closest first.
pub data Fragment { mass: Mass, pieces: List<Match>, cutoff: Cutoff? }

// It's unknown if no piece that was found will do, but the search for them was cut short.
pub type Support = contains(Formula) | lacks | unknown

// The piece needs no more of any element than the formula has.
pub spec fn is_part_of(piece: [Count], formula: [Count]) -> Bool {
  piece.size == formula.size and every i in 0..piece.size { piece[i] <= formula[i] }
}

// Each piece has the fragment's mass, and none is missing unless the search was cut short.
pub spec fn Fragment.is_decomposed(self, table: [Element], tolerance: Tolerance) -> Bool {
  (every piece in @pieces { weighs(table, piece.formula, @mass, tolerance) })
    and if @cutoff is none {
      every piece: Formula {
        if is_under_max(table, piece) and weighs(table, piece, @mass, tolerance) {
          search.lists(@pieces, piece)
        }
      }
    }
}

spec fn is_under_max(table: [Element], piece: [Count]) -> Bool {
  piece.size == table.size and every i in 0..table.size { piece[i] <= table[i].max }
}

pub fn decompose(table: [Element], mass: Mass, tolerance: Tolerance, budget: Budget) -> Fragment {
  claim result.mass == mass and result.is_decomposed(table, tolerance)

  // The least counts are for the whole molecule, and a piece of it may have fewer.
  relaxed = table.map(element => Element { ..element, min: 0 })
  outcome = search.find(relaxed, masses.window(mass, tolerance), budget)
  pieces = outcome.matches.sorted_by(piece => (piece.units - mass.units).abs())
  Fragment { mass, pieces, cutoff: outcome.cutoff }
}

fn fits_in(piece: [Count], formula: [Count]) -> Bool {
  require piece.size == formula.size
  claim result == is_part_of(piece, formula)

  for i, count in piece {
    if count > formula[i] { return false }
  }

  true
}

// Gives the closest piece that the formula has the atoms for.
pub fn Fragment.support(self, formula: [Count]) -> Support {
  claim match result {
    :contains(piece) => is_part_of(piece, formula) and search.lists(@pieces, piece)
    :lacks => @cutoff is none and every piece in @pieces { not is_part_of(piece.formula, formula) }
    :unknown => @cutoff is not none
  }

  for piece in @pieces {
    if fits_in(piece.formula, formula) { return :contains(piece.formula) }
  }

  if @cutoff is none { :lacks } else { :unknown }
}
