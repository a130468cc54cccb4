// Finds the counts of atoms whose mass is in a window.
import ./elements { Count, Element }
import ./formulas { Formula }
import ./masses { Units, Window }

// How much one search may do. A step tries one count of one element.
pub data Budget { formulas: Size, steps: Size }
pub type Cutoff = too_many_formulas | too_many_steps

pub data Match { formula: Formula, units: Units }
pub data Outcome { matches: List<Match>, cutoff: Cutoff? }

type Search { counts: Formula, matches: List<Match> = [], steps: Size = 0 }

pub fn find(table: [Element], window: Window, budget: Budget) -> Outcome {
  var search = Search { counts: List.filled(table.size, 0) }
  cutoff = search.fill(table, window, budget, table.size, 0)
  Outcome { matches: take search.matches, cutoff }
}

// Tries the counts of the first `open` elements, last first. The later elements have their counts
// already, and weigh `placed`. Returns the reason if it had to stop early.
fn Search.fill(
  edit self,
  table: [Element],
  window: Window,
  budget: Budget,
  open: Size,
  placed: Units,
) -> Cutoff? {
  if open == 0 {
    if placed < window.low { return none }
    if @matches.size == budget.formulas { return :too_many_formulas }
    @matches.push(Match { formula: @counts, units: placed })
    return none
  }

  at = open - 1
  element = table[at]
  mass = element.mass.units
  most = min(element.max, (window.high - placed) / mass)
  for count in element.min..most + 1 {
    if @steps == budget.steps { return :too_many_steps }
    @steps += 1
    @counts[at] = count
    if @fill(table, window, budget, at, placed + count * mass) is some(cutoff) { return cutoff }
  }

  none
}
