// Tries some thousands of pieces on a formula at once, with one bit for each piece.
import bitset { BitSet }
import ./elements { Count }
import ./formulas { is_part_of }
import ./search { Match }

// The members that need at least this many atoms of an element.
data Level { count: Count, needing: BitSet }

// A member is known by its index in `places`, which says where it is in the list of pieces.
pub type Sieve {
  pub readonly places: List<Size>,
  members: BitSet,
  levels: List<List<Level>>,  // for each element, from its least count to its greatest
}

pub fn of(pieces: [Match], take places: List<Size>, element_count: Size) -> Sieve {
  proved require every place in places {
    place < pieces.size and pieces[place].formula.size == element_count
  }

  claim result.is_for(pieces) and is_permutation(result.places, old places)

  places.sort()  // This makes the lowest bit the earliest piece.
  levels =
    List.filled_by(element_count, i => { levels_of(places.map(place => pieces[place].formula[i])) })

  Sieve { places, members: BitSet.new().complement(places.size), levels }
}

fn levels_of(counts: [Count]) -> List<Level> {
  claim are_levels_of(result, counts)

  var order = List.filled_by(counts.size, member => Size(member))
  order.sort_by_int(member => counts[member])
  prove every member in 0..counts.size { order.has(member) }

  var levels = List<Level>(), needing = BitSet.new().complement(counts.size)
  for at, member in order {
    invariant every i, other in order { needing.has(other) == (i >= at) }
    invariant if at == 0 {
      levels.size == 0
    } else {
      levels.size > 0 and levels[levels.size - 1].count == counts[order[at - 1]]
    }

    invariant are_true_levels(levels, counts)
    invariant every other in order[..at] {
      any level in levels { level.count == counts[other] }
    }

    count = counts[member]
    if levels.last()?.count != count { levels.push(Level { count, needing }) }
    needing.remove(member)
  }

  levels
}

// Returns the earliest of its places whose piece is part of the formula.
pub fn Sieve.first_part(self, pieces: [Match], formula: [Count]) -> Size? {
  require formula.size == @levels.size
  proved require @is_for(pieces)
  claim if result is some(first) {
    @places.has(first) and is_part_of(pieces[first].formula, formula)
  }

  claim every place in @places {
    if is_part_of(pieces[place].formula, formula) { result is some(first) and first <= place }
  }

  var parts = copy @members
  for i, levels in @levels {
    invariant every member: Int {
      parts.has(member)
        == (0 <= member < @places.size
          and every done in 0..i { pieces[@places[member]].formula[done] <= formula[done] })
    }

    too_many = levels.partition_point(level => level.count <= formula[i])
    if too_many < levels.size { parts.remove_all(levels[too_many].needing) }
  }

  @places[try parts.first_from(0)]
}

// The rest of this file defines the terms that the claims use.

pub spec fn Sieve.is_for(self, pieces: [Match]) -> Bool {
  (every j, place in @places {
    place < pieces.size
      and pieces[place].formula.size == @levels.size
      and every i in 0..j { @places[i] <= place }
  })
    and (every member: Int { @members.has(member) == (0 <= member < @places.size) })
    and every i, levels in @levels {
      are_levels_of(levels, @places.map(place => pieces[place].formula[i]))
    }
}

// Each member's count has a level.
spec fn are_levels_of(levels: [Level], counts: [Count]) -> Bool {
  are_true_levels(levels, counts) and every count in counts {
    any level in levels { level.count == count }
  }
}

spec fn are_true_levels(levels: [Level], counts: [Count]) -> Bool {
  every j, level in levels {
    (every i in 0..j { levels[i].count < level.count })
      and every member, count in counts { level.needing.has(member) == (count >= level.count) }
  }
}
