// Finds the counts of atoms whose mass is in a window.
import ./elements { Count, Element }
import ./formulas { Formula }
import ./masses { Units, Window }
import ./remainders { RemainderTable }

// How much one search may do. A step tries one count of one element.
pub data Budget { formulas: Size, steps: Size }
pub type Cutoff = too_many_formulas | too_many_steps

pub data Match { formula: Formula, units: Units }
pub data Outcome { matches: List<Match>, cutoff: Cutoff? }

// What stays the same throughout a search.
data Plan { table: [Element], remainders: List<RemainderTable>, window: Window, budget: Budget }

type Search { counts: Formula, matches: List<Match> = [], steps: Size = 0 }

pub fn find(table: [Element], window: Window, budget: Budget) -> Outcome {
  plan = Plan { table, remainders: remainders.build(table, window), window, budget }
  var search = Search { counts: List.filled(table.size, 0) }
  cutoff = search.fill(plan, table.size, window.high)
  Outcome { matches: take search.matches, cutoff }
}

// Tries the counts of the first `open` elements, last first. The later elements have their counts
// already, and leave `room` below the top of the window. Returns the reason if it stops early.
fn Search.fill(edit self, plan: Plan, open: Size, room: Units) -> Cutoff? {
  if open == 0 { return @record(plan, plan.window.high - room) }

  at = open - 1
  element = plan.table[at]
  rest = plan.remainders[at]
  mass = element.mass.units
  fewest = max(element.min, (room - rest.most).ceil_div(mass))
  most = min(element.max, room / mass)
  for count in fewest..most + 1 {
    if @steps == plan.budget.steps { return :too_many_steps }
    @steps += 1

    left = room - count * mass
    if not rest.allows(left) { continue }
    @counts[at] = count
    if @fill(plan, at, left) is some(cutoff) { return cutoff }
  }

  none
}

// Keeps the counts if their exact mass reaches the window.
fn Search.record(edit self, plan: Plan, units: Units) -> Cutoff? {
  if units < plan.window.low { return none }
  if @matches.size == plan.budget.formulas { return :too_many_formulas }
  @matches.push(Match { formula: @counts, units })
  none
}
