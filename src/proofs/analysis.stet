// Why the formulas that isotope peaks keep are ranked as they were without them.
part of analysis

proof fn is_judged_alike(
  question: Question,
  decomposed: [Fragment],
  one: Candidate,
  plain: Candidate,
) {
  require one.verdict is :kept(_), is_right(question, decomposed, one)
  require plain.formula == one.formula, plain.name == one.name
  require is_right(Question { ..question, isotopes: :not_given }, decomposed, plain)
  require has_own_supports(decomposed, one.formula, one.verdict)
  require has_own_supports(decomposed, plain.formula, plain.verdict)
  claim plain == one
}

proof fn same_order(few: [Candidate], all: [Candidate], matches: [Match]) {
  require every one in few { all.has(one) }
  require few.all_distinct(one => one.formula), search.has_no_repeats(matches)
  require is_in_order(few), has_ties_as_found(few, matches)
  require is_in_order(all), has_ties_as_found(all, matches)
  claim keeps_order(few, all)
}
