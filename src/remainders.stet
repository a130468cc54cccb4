// Remainder tables, which let a search skip the totals that some elements can't reach.
//
// Adding atoms of the lightest element doesn't change a total's remainder by that element's mass.
// So the totals that can be reached fall on few remainders, and for each of those it's enough to
// keep the least. Exact masses have too many remainders to list, so neighbors share a slot. That
// makes a table allow some totals that can't be reached, but never rule out one that can.
import ./elements { Element }
import ./masses { Units, Window, max_units }

const slot_count = 16_384
const unreachable = max_units + 1

type SlotWidth = Int where it >= 1
type Least = Int where 0 <= it <= unreachable

pub type RemainderTable { slot_width: SlotWidth, least: List<Least>, pub readonly most: Units }
  where least.size == slot_count

fn slot_of(total: Units, slot_width: SlotWidth) -> Int { total / slot_width % slot_count }

pub spec fn RemainderTable.admits(self, total: Int) -> Bool {
  opaque
  0 <= total <= @most and @least[total / @slot_width % slot_count] <= total
}

// Whether `after` admits each total of `before` plus some atoms of the element, up to `limit`.
pub spec fn covers(
  after: RemainderTable,
  before: RemainderTable,
  element: Element,
  last_count: Int,
  limit: Int,
) -> Bool {
  every total: Units {
    every count in element.min..=last_count {
      if before.admits(total) and total + count * element.mass.units <= limit {
        after.admits(total + count * element.mass.units)
      }
    }
  }
}

pub fn RemainderTable.allows(self, total: Units) -> Bool {
  claim result == @admits(total)

  @least[slot_of(total, @slot_width)] <= total <= @most
}

pub spec fn are_tables_for(tables: [RemainderTable], elements: [Element], window: Window) -> Bool {
  tables.size == elements.size
    and (if tables.size > 0 {
      every gap in 0..=window.high - window.low { tables[0].admits(gap) }
    })
    and every at in 1..tables.size {
      covers(tables[at], tables[at - 1], elements[at - 1], elements[at - 1].max, window.high)
    }
}

// Returns a table for each element. It allows each total that the elements before that one can
// come close enough to, which is from below and by no more than the window's width.
pub fn build(elements: [Element], window: Window) -> List<RemainderTable> {
  claim are_tables_for(result, elements, window)

  first = elements.first() else return []

  // The slots go round once in very nearly the first element's mass. Only speed depends on that.
  var tables: List<RemainderTable> = [
    up_to(window.high - window.low, first.mass.units.ceil_div(slot_count)),
  ]

  for at in 1..elements.size {
    tables.push(tables[at - 1].with_element(elements[at - 1], window.high))
  }

  tables
}

// Returns a table that allows the totals from 0 to `most`.
fn up_to(most: Units, slot_width: SlotWidth) -> RemainderTable {
  claim every total in 0..=most { result.admits(total) }

  last_slot = most / slot_width
  least: List<Least> =
    List.filled_by(slot_count, slot => if slot <= last_slot { 0 } else { unreachable })
  RemainderTable { slot_width, least, most }
}

// Adds each number of the element's atoms that's within its limits and weighs at most `limit`.
fn RemainderTable.with_element(self, element: Element, limit: Units) -> RemainderTable {
  claim covers(result, self, element, element.max, limit)

  mass = element.mass.units
  last = min(element.max, limit / mass)
  if last < element.min {
    return RemainderTable { ..self, least: List.filled(slot_count, unreachable) }
  }

  var table = @shifted(element.min * mass), covered = Int(element.min)
  while covered < last {
    // Each pass doubles the number of counts that the table covers.
    invariant covers(table, self, element, covered, limit)

    batch = min(covered - element.min + 1, last - covered)
    table = table.merged(table.shifted(batch * mass))
    covered += batch
  }

  table
}

// Adds `mass` to each total.
fn RemainderTable.shifted(self, mass: Units) -> RemainderTable {
  claim result.slot_width == @slot_width
  claim every total: Units {
    if @admits(total) and total + mass <= max_units { result.admits(total + mass) }
  }

  turn = slot_count - slot_of(mass, @slot_width)
  least: List<Least> = List.filled_by(slot_count, slot => {
    // A total near the end of its slot is carried one slot further than the others.
    before = min(@least[(slot + turn) % slot_count], @least[(slot + turn - 1) % slot_count])
    min(before + mass, unreachable)
  })

  prove every total: Units {
    if @admits(total) and total + mass <= max_units {
      least[(total + mass) / @slot_width % slot_count] <= total + mass
    }
  } by {
    carries_at_most_one(total, mass, @slot_width)
  }

  RemainderTable { slot_width: @slot_width, least, most: min(@most + mass, max_units) }
}

proof fn carries_at_most_one(a: Int, b: Int, width: Int) {
  require a >= 0, b >= 0, width >= 1

  spec back = (a + b) / width % slot_count + slot_count - b / width % slot_count
  claim a / width % slot_count == back % slot_count
    or a / width % slot_count == (back - 1) % slot_count

  prove 0 <= (a + b) / width - a / width - b / width <= 1
}

// Allows the totals that either table does.
fn RemainderTable.merged(self, other: RemainderTable) -> RemainderTable {
  require other.slot_width == @slot_width
  claim result.slot_width == @slot_width
  claim every total: Units {
    if @admits(total) or other.admits(total) { result.admits(total) }
  }

  least: List<Least> = List.filled_by(slot_count, slot => min(@least[slot], other.least[slot]))
  RemainderTable { slot_width: @slot_width, least, most: max(@most, other.most) }
}
