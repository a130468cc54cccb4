// Remainder tables, which let a search skip the totals that some elements can't reach.
//
// Adding atoms of the lightest element doesn't change a total's remainder by that element's mass.
// So the totals that can be reached fall on few remainders, and for each of those it's enough to
// keep the least. Exact masses have too many remainders to list, so neighbors share a slot. That
// makes a table allow some totals that can't be reached, but never rule out one that can.
import ./elements { Element }
import ./masses { Units, Window, max_units }

const slot_count = 16_384
const unreachable = max_units + 1

type SlotWidth = Int where it >= 1
type Least = Int where 0 <= it <= unreachable

pub type RemainderTable { slot_width: SlotWidth, least: List<Least>, pub readonly most: Units }
  where least.size == slot_count

fn slot_of(total: Units, slot_width: SlotWidth) -> Int { total / slot_width % slot_count }

pub fn RemainderTable.allows(self, total: Units) -> Bool {
  @least[slot_of(total, @slot_width)] <= total <= @most
}

// Returns a table for each element. It allows each total that the elements before that one can
// come close enough to, which is from below and by no more than the window's width.
pub fn build(elements: [Element], window: Window) -> List<RemainderTable> {
  first = elements.first() else return []

  // The slots go round once in very nearly the first element's mass. Only speed depends on that.
  var tables: List<RemainderTable> = [
    up_to(window.high - window.low, first.mass.units.ceil_div(slot_count)),
  ]

  for at in 1..elements.size {
    tables.push(tables[at - 1].with_element(elements[at - 1], window.high))
  }

  tables
}

// Returns a table that allows the totals from 0 to `most`.
fn up_to(most: Units, slot_width: SlotWidth) -> RemainderTable {
  last_slot = most / slot_width
  least: List<Least> =
    List.filled_by(slot_count, slot => if slot <= last_slot { 0 } else { unreachable })
  RemainderTable { slot_width, least, most }
}

// Adds each number of the element's atoms that's within its limits and weighs at most `limit`.
fn RemainderTable.with_element(self, element: Element, limit: Units) -> RemainderTable {
  mass = element.mass.units
  last = min(element.max, limit / mass)
  if last < element.min {
    return RemainderTable { ..self, least: List.filled(slot_count, unreachable) }
  }

  // Each pass doubles the number of counts that the table covers.
  var table = @shifted(element.min * mass), covered = Int(element.min)
  while covered < last {
    batch = min(covered - element.min + 1, last - covered)
    table = table.merged(table.shifted(batch * mass))
    covered += batch
  }

  table
}

// Adds `mass` to each total.
fn RemainderTable.shifted(self, mass: Units) -> RemainderTable {
  turn = slot_count - slot_of(mass, @slot_width)
  least: List<Least> = List.filled_by(slot_count, slot => {
    // A total near the end of its slot is carried one slot further than the others.
    before = min(@least[(slot + turn) % slot_count], @least[(slot + turn - 1) % slot_count])
    min(before + mass, unreachable)
  })

  RemainderTable { slot_width: @slot_width, least, most: min(@most + mass, max_units) }
}

// Allows the totals that either table does.
fn RemainderTable.merged(self, other: RemainderTable) -> RemainderTable {
  require other.slot_width == @slot_width

  least: List<Least> = List.filled_by(slot_count, slot => min(@least[slot], other.least[slot]))
  RemainderTable { slot_width: @slot_width, least, most: max(@most, other.most) }
}
