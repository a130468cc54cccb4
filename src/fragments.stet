// Decides whether a formula can contain a fragment.
import ./elements { Count, Element }
import ./formulas { Formula, is_part_of, units_of, weighs }
import ./groups { Group }
import ./masses { Mass, Tolerance, outweighs }
import ./search { Budget, Cutoff, Match }

// The pieces are the formulas of the table's elements that fit the fragment's mass, closest first.
pub type Fragment {
  pub readonly mass: Mass,
  pub readonly pieces: List<Match>,
  pub readonly cutoff: Cutoff?,
  pub readonly table: List<Element>,
  group: Group,
}
  claim @group.is_for(@pieces) and groups.are_weighed(@table, @pieces)
  claim every place in 0..@pieces.size { @group.leads_to(@pieces, place) }

// It's unknown if no piece that was found will do, but the search for them was cut short.
pub type Support = contains(Formula) | lacks | unknown

// How far a piece's exact mass is from the fragment's.
pub spec fn Fragment.distance_to(self, piece: [Count]) -> Int {
  (units_of(@table, piece) - @mass.units).abs()
}

pub spec fn Fragment.is_closest_first(self) -> Bool {
  every i in 0..@pieces.size {
    every j in 0..i {
      @distance_to(@pieces[j].formula) <= @distance_to(@pieces[i].formula)
    }
  }
}

// Each piece has the fragment's mass, and none is missing unless the search was cut short.
pub spec fn Fragment.is_decomposed(self, tolerance: Tolerance) -> Bool {
  (every piece in @pieces {
    is_under_max(@table, piece.formula) and weighs(@table, piece.formula, @mass, tolerance)
  })
    and @is_closest_first()
    and if @cutoff is none {
      every piece: Formula {
        if is_under_max(@table, piece) and weighs(@table, piece, @mass, tolerance) {
          search.lists(@pieces, piece)
        }
      }
    }
}

spec fn is_under_max(table: [Element], piece: [Count]) -> Bool {
  piece.size == table.size and every i in 0..table.size { piece[i] <= table[i].max }
}

// No formula that fits the molecule can contain a fragment that's too heavy, whatever the table.
pub proof fn too_heavy_is_in_no_formula(
  table: [Element],
  formula: [Count],
  piece: [Count],
  molecule: (Mass, Tolerance),
  fragment: (Mass, Tolerance),
) {
  require outweighs(masses.window(fragment.0, fragment.1), masses.window(molecule.0, molecule.1))
  require weighs(table, formula, molecule.0, molecule.1), is_part_of(piece, formula)
  claim not weighs(table, piece, fragment.0, fragment.1)
}

// The least counts are for the whole molecule, and a piece of it may have fewer.
fn without_minimums(table: [Element]) -> List<Element> {
  table.map(element => Element { ..element, min: 0 })
}

pub fn decompose(table: [Element], mass: Mass, tolerance: Tolerance, budget: Budget) -> Fragment {
  claim result.mass == mass and result.table == table and result.is_decomposed(tolerance)
  claim result.pieces.all_distinct(piece => piece.formula)

  // It has all that its search found, and is cut short only if that search was.
  spec searched = search.find(without_minimums(table), masses.window(mass, tolerance), budget)
  claim result.cutoff == searched.cutoff and is_permutation(result.pieces, searched.matches)

  outcome = search.find(without_minimums(table), masses.window(mass, tolerance), budget)
  prove every piece in outcome.matches { piece.units == units_of(table, piece.formula) }
  pieces = outcome.matches.sorted_by(piece => (piece.units - mass.units).abs())
  group = groups.of_all(pieces)
  Fragment { mass, pieces, cutoff: outcome.cutoff, table, group }
}

// Gives the closest piece that the formula has the atoms for.
pub fn Fragment.support(self, formula: [Count]) -> Support {
  claim match result {
    :contains(piece) => is_part_of(piece, formula) and any i, found in @pieces {
      found.formula == piece and every j in 0..i { not is_part_of(@pieces[j].formula, formula) }
    }
    :lacks | :unknown => (result is :lacks) == (@cutoff is none)
      and every piece in @pieces { not is_part_of(piece.formula, formula) }
  }

  place = @group.first_part(@table, @pieces, formula, @pieces.size)
  if place < @pieces.size { return :contains(@pieces[place].formula) }

  if @cutoff is none { :lacks } else { :unknown }
}
