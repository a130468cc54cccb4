// Finds the first piece in a list that's part of a formula, without trying each of them.
//
// The pieces are split into groups with similar counts, and so on until the groups are small. If a
// formula has less of an element than each piece of a group needs, that whole group is skipped. So
// is a group that can use too few of the formula's atoms to make up a piece's mass. The pieces of a
// small group are tried all at once, by a sieve.
import ./elements { Count, Element }
import ./formulas { Formula, has_atoms_for, is_part_of, units_from, units_of }
import ./masses { Units }
import ./search { Match }
import ./sieves { Sieve }

// A larger sieve is little quicker, and takes more memory for each piece if the counts vary widely.
const default_sieve_size = 4096

type SieveSize = Size where it >= 1

// A piece is known by its place in the list.
pub type Group {
  first: Size,       // the earliest of its places
  floor: Formula,    // the least count of each element among its pieces
  ceiling: Formula,  // the greatest
  lightest: Units,   // the least of their masses
  contents: Contents,
}

type Contents = sieve(Sieve) | halves(List<Group>)

// The piece is in the group, and is within the bounds of each group on the way down to it.
pub spec fn Group.leads_to(self, pieces: [Match], place: Int) -> Bool {
  @first <= place < pieces.size
    and is_part_of(@floor, pieces[place].formula)
    and is_part_of(pieces[place].formula, @ceiling)
    and @lightest <= pieces[place].units
    and match @contents {
      :sieve(sieve) => any one in sieve.places { one == place }
      :halves(halves) => any half in halves { half.leads_to(pieces, place) }
    }
}

pub spec fn Group.is_for(self, pieces: [Match]) -> Bool {
  match @contents {
    :sieve(sieve) => sieve.is_for(pieces)
    :halves(halves) => every half in halves { half.is_for(pieces) }
  }
}

pub spec fn are_weighed(table: [Element], pieces: [Match]) -> Bool {
  every piece in pieces { piece.units == units_of(table, piece.formula) }
}

pub spec fn are_for_one_table(pieces: [Match]) -> Bool {
  every piece in pieces { piece.formula.size == pieces[0].formula.size }
}

pub fn of_all(pieces: [Match], sieve_size: SieveSize = default_sieve_size) -> Group {
  proved require are_for_one_table(pieces)
  claim result.is_for(pieces) and every place in 0..pieces.size { result.leads_to(pieces, place) }

  if pieces.is_empty() {
    return Group { first: 0, floor: [], ceiling: [], lightest: 0, contents: :halves([]) }
  }

  gather(pieces, List.filled_by(pieces.size, place => place), sieve_size)
}

fn gather(pieces: [Match], take places: List<Size>, sieve_size: SieveSize) -> Group {
  proved require are_for_one_table(pieces)
  claim result.is_for(pieces) and every place in old places { result.leads_to(pieces, place) }

  first = places.min() else panic("a group has a piece")
  (floor, ceiling) = count_ranges(pieces, places)
  lightest = places.map(place => pieces[place].units).min() else never
  if places.size <= sieve_size {
    sieve = sieves.of(pieces, places, floor.size)
    return Group { first, floor, ceiling, lightest, contents: :sieve(sieve) }
  }

  (element, lower_size) = choose_split(pieces, places, floor, ceiling)
  places.sort_by_int(place => pieces[place].formula[element])
  upper = places.split_off(lower_size)
  var halves: List<Group> = [gather(pieces, places, sieve_size), gather(pieces, upper, sieve_size)]
  halves.sort_by(half => half.first)  // An early find rules out more of the other half.
  Group { first, floor, ceiling, lightest, contents: :halves(halves) }
}

// Returns the least and the greatest count of each element.
fn count_ranges(pieces: [Match], places: [Size]) -> (Formula, Formula) {
  proved require are_for_one_table(pieces)
  claim every place in places {
    is_part_of(result.0, pieces[place].formula) and is_part_of(pieces[place].formula, result.1)
  }

  var floor = copy pieces[places[0]].formula, ceiling = copy floor
  for place in places {
    for i, count in pieces[place].formula {
      floor[i] = min(floor[i], count)
      ceiling[i] = max(ceiling[i], count)
    }
  }

  (floor, ceiling)
}

// Chooses the element to split a group by, and how many pieces go in the lower half. Only speed
// depends on that. A heavy element rules out the most formulas, so long as no count of it is in
// both halves.
fn choose_split(pieces: [Match], places: [Size], floor: [Count], ceiling: [Count]) -> (Size, Size) {
  for i in reverse 0..floor.size {
    if floor[i] == ceiling[i] { continue }
    mean = places.sum(place => Int(pieces[place].formula[i])) / places.size
    lower_size = places.count(place => pieces[place].formula[i] <= mean)

    // A split that's any more lopsided would make the groups nest too deeply.
    if 16 * min(lower_size, places.size - lower_size) >= places.size { return (i, lower_size) }
  }

  (floor.size - 1, places.size / 2)
}

// Returns the place of the group's first piece that's part of the formula, if that's before `end`.
// Otherwise it returns `end`.
pub fn Group.first_part(
  self,
  table: [Element],
  pieces: [Match],
  formula: [Count],
  end: Size,
) -> Size {
  require end <= pieces.size
  proved require @is_for(pieces), are_weighed(table, pieces)
  claim result <= end and if result < end { is_part_of(pieces[result].formula, formula) }
  claim every place in 0..result {
    if @leads_to(pieces, place) { not is_part_of(pieces[place].formula, formula) }
  }

  if @first >= end or not has_atoms_for(formula, @floor) { return end }
  if shared_units(table, @ceiling, formula) < @lightest { return end }

  var best = end
  match @contents {
    :sieve(sieve) => if sieve.first_part(pieces, formula) is some(place) { best = min(place, end) }
    :halves(halves) => for half in halves { best = half.first_part(table, pieces, formula, best) }
  }

  best
}

// The mass of the atoms that two formulas have in common.
fn shared_units(table: [Element], one: [Count], other: [Count]) -> Int {
  require one.size == table.size, other.size == table.size
  claim every piece: Formula {
    if is_part_of(piece, one) and is_part_of(piece, other) { units_of(table, piece) <= result }
  }

  var units = 0
  for i, element in reverse table {
    invariant every piece: Formula {
      if is_part_of(piece, one) and is_part_of(piece, other) {
        units_from(table, piece, i) <= units
      }
    }

    units += min(one[i], other[i]) * element.mass.units
  }

  units
}
