// Finds the counts of atoms whose mass is in a window.
part proofs/search

import ./elements { Count, Element }
import ./formulas { Formula, fits, units_from, units_of }
import ./masses { Units, Window }
import ./remainders { RemainderTable, covers }

// How much one search may do. A step tries one count of one element.
pub data Budget { formulas: Size, steps: Size }
pub type Cutoff = too_many_formulas | too_many_steps

pub data Match { formula: Formula, units: Units }
pub data Outcome { matches: List<Match>, cutoff: Cutoff? }

// What stays the same throughout a search.
data Plan { table: [Element], remainders: List<RemainderTable>, window: Window, budget: Budget }

type Search { counts: Formula, matches: List<Match> = [], steps: Size = 0 }

pub spec fn lists(matches: [Match], formula: [Count]) -> Bool {
  any found in matches { found.formula == formula }
}

pub spec fn all_fit(table: [Element], window: Window, matches: [Match]) -> Bool {
  every found in matches {
    fits(table, window, found.formula) and found.units == units_of(table, found.formula)
  }
}

pub spec fn misses_a_fit(table: [Element], window: Window, matches: [Match]) -> Bool {
  any formula: Formula { fits(table, window, formula) and not lists(matches, formula) }
}

pub spec fn has_no_repeats(matches: [Match]) -> Bool {
  every i in 0..matches.size {
    every j in 0..i { matches[i].formula != matches[j].formula }
  }
}

// The steps of a search with no remainder tables. For each of the first `open` elements, last
// first, it tries every count that's within the limits and weighs no more than the room that's
// left.
pub spec fn plain_steps(table: [Element], open: Int, room: Int) -> Int {
  decreases open
  claim result >= 0

  if open <= 0 or open > table.size { return 0 }
  element = table[open - 1]
  mass = element.mass.units
  range_list(element.min, min(element.max, room / mass) + 1)
    .sum(count => 1 + plain_steps(table, open - 1, room - count * mass))
}

pub fn find(table: [Element], window: Window, budget: Budget) -> Outcome {
  // Every formula that fits is found, unless the search was cut short.
  claim if result.cutoff is none {
    every formula: Formula {
      if fits(table, window, formula) { lists(result.matches, formula) }
    }
  }

  claim all_fit(table, window, result.matches)
  claim has_no_repeats(result.matches)

  // It stops for too many formulas only if it has its fill of them, and another one fits.
  claim result.matches.size <= budget.formulas
  claim if result.cutoff is some(:too_many_formulas) {
    result.matches.size == budget.formulas and misses_a_fit(table, window, result.matches)
  }

  // It stops for too many steps only when it has used them all. Each step looks in one table.
  claim if succeeds { RemainderTable.allows.calls.size <= budget.steps }
  claim if result.cutoff is some(:too_many_steps) {
    RemainderTable.allows.calls.size == budget.steps
      and budget.steps < plain_steps(table, table.size, window.high)
  }

  plan = Plan { table, remainders: remainders.build(table, window), window, budget }
  proof tables_admit_every_fit(plan)
  var search = Search { counts: List.filled(table.size, 0) }
  cutoff = search.fill(plan, table.size, window.high)
  Outcome { matches: take search.matches, cutoff }
}

// Tries the counts of the first `open` elements, last first. The later elements have their counts
// already, and leave `room` below the top of the window. Returns the reason if it stops early.
fn Search.fill(edit self, plan: Plan, open: Size, room: Units) -> Cutoff? {
  proved require is_sound(plan), is_placed(plan, @counts, open, room), is_clean(plan, @matches)
  proved require every found in @matches { not agree_from(found.formula, @counts, open) }
  proved require is_within_budget(plan, self)
  claim is_clean(plan, @matches) and stays_in_branch(self, old self, open)
  claim is_within_budget(plan, self) and @steps == old @steps + RemainderTable.allows.calls.size
  claim @steps <= old @steps + plain_steps(plan.table, open, room)
  claim if result is some(:too_many_steps) {
    @steps == plan.budget.steps and @steps < old @steps + plain_steps(plan.table, open, room)
  }

  claim if result is some(:too_many_formulas) {
    @matches.size == plan.budget.formulas
      and fits(plan.table, plan.window, @counts)
      and not lists(@matches, @counts)
  }

  claim if result is none {
    every formula: Formula {
      if is_in_branch(plan, formula, old @counts, open) { lists(@matches, formula) }
    }
  }

  if open == 0 { return @record(plan, plan.window.high - room) }

  at = open - 1
  element = plan.table[at]
  rest = plan.remainders[at]
  mass = element.mass.units
  fewest = max(element.min, (room - rest.most).ceil_div(mass))
  most = min(element.max, room / mass)
  spec start = self
  proof skips_no_fit(plan, @counts, open, room)
  for count in fewest..most + 1 {
    invariant is_within_budget(plan, self)
    invariant @steps == start.steps + RemainderTable.allows.calls.size
    invariant @steps
      <= start.steps + range_list(element.min, min(count, most + 1))
        .sum(tried => 1 + plain_steps(plan.table, at, room - tried * mass))
    invariant every i in start.matches.size..@matches.size { @matches[i].formula[at] < count }
    invariant every formula: Formula {
      if is_in_branch(plan, formula, start.counts, open) and formula[at] < count {
        lists(@matches, formula)
      }
    }

    if @steps == plan.budget.steps { return :too_many_steps }
    @steps += 1

    left = room - count * mass
    if not rest.allows(left) { continue }
    @counts[at] = count
    proof same_counts_weigh_the_same(plan.table, @counts, start.counts, open)
    if @fill(plan, at, left) is some(cutoff) { return cutoff }
  }

  none
}

// Keeps the counts if their exact mass reaches the window.
fn Search.record(edit self, plan: Plan, units: Units) -> Cutoff? {
  if units < plan.window.low { return none }
  if @matches.size == plan.budget.formulas { return :too_many_formulas }
  @matches.push(Match { formula: @counts, units })
  none
}
