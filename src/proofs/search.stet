// Why the search misses nothing. A branch is the formulas that share the counts from `open` on.
part of search

spec fn agree_from(a: [Count], b: [Count], start: Int) -> Bool {
  a.size == b.size and every i in max(start, 0)..a.size { a[i] == b[i] }
}

spec fn is_in_branch(plan: Plan, formula: [Count], counts: [Count], open: Int) -> Bool {
  fits(plan.table, plan.window, formula) and agree_from(formula, counts, open)
}

// The counts from `open` on are within their limits, and leave `room`.
spec fn is_placed(plan: Plan, counts: [Count], open: Size, room: Int) -> Bool {
  open <= plan.table.size
    and counts.size == plan.table.size
    and room == plan.window.high - units_from(plan.table, counts, open)
    and every i in open..counts.size { plan.table[i].min <= counts[i] <= plan.table[i].max }
}

spec fn is_clean(plan: Plan, matches: [Match]) -> Bool {
  all_fit(plan.table, plan.window, matches) and has_no_repeats(matches)
}

spec fn is_within_budget(plan: Plan, search: Search) -> Bool {
  search.steps <= plan.budget.steps and search.matches.size <= plan.budget.formulas
}

// The search is still in the same branch, and has only added matches from it.
spec fn stays_in_branch(now: Search, start: Search, open: Int) -> Bool {
  agree_from(now.counts, start.counts, open)
    and start.matches.is_prefix_of(now.matches)
    and every i in start.matches.size..now.matches.size {
      agree_from(now.matches[i].formula, start.counts, open)
    }
}

// The next count of a formula in this branch leaves room that the next table admits.
proof fn skips_no_fit(plan: Plan, counts: [Count], open: Size, room: Int) {
  require is_sound(plan), is_placed(plan, counts, open, room), open > 0
  claim every formula: Formula {
    if is_in_branch(plan, formula, counts, open) {
      plan.remainders[open - 1].admits(room - formula[open - 1] * plan.table[open - 1].mass.units)
    }
  }
}

proof fn same_counts_weigh_the_same(table: [Element], a: [Count], b: [Count], start: Int) {
  require start >= 0, agree_from(a, b, start)
  decreases table.size - start
  claim units_from(table, a, start) == units_from(table, b, start)

  if start < table.size { same_counts_weigh_the_same(table, a, b, start + 1) }
}

// On the way to a formula that fits, each table admits the room that's left.
spec fn is_sound(plan: Plan) -> Bool {
  plan.remainders.size == plan.table.size and every formula: Formula {
    every at in 0..plan.table.size {
      if fits(plan.table, plan.window, formula) {
        plan.remainders[at].admits(plan.window.high - units_from(plan.table, formula, at))
      }
    }
  }
}

spec fn is_built(plan: Plan) -> Bool {
  remainders.are_tables_for(plan.remainders, plan.table, plan.window)
}

proof fn tables_admit_every_fit(plan: Plan) {
  require is_built(plan)
  claim is_sound(plan)

  prove every formula: Formula {
    every at in 0..plan.table.size {
      if fits(plan.table, plan.window, formula) {
        plan.remainders[at].admits(plan.window.high - units_from(plan.table, formula, at))
      }
    }
  } by {
    table_admits_fit(plan, formula, at)
  }
}

proof fn table_admits_fit(plan: Plan, formula: [Count], at: Int) {
  require is_built(plan), fits(plan.table, plan.window, formula), 0 <= at < plan.table.size
  decreases at
  claim plan.remainders[at].admits(plan.window.high - units_from(plan.table, formula, at))
  claim units_from(plan.table, formula, at) <= plan.window.high

  if at > 0 {
    table_admits_fit(plan, formula, at - 1)
    admits_more_atoms(
      plan.remainders[at],
      plan.remainders[at - 1],
      plan.table[at - 1],
      plan.window.high,
      plan.window.high - units_from(plan.table, formula, at - 1),
      formula[at - 1],
    )
  }
}

proof fn admits_more_atoms(
  after: RemainderTable,
  before: RemainderTable,
  element: Element,
  limit: Units,
  total: Units,
  count: Count,
) {
  require covers(after, before, element, element.max, limit), before.admits(total)
  require element.min <= count <= element.max, total + count * element.mass.units <= limit
  claim after.admits(total + count * element.mass.units)
}
