// The two rules that compare one answer with another, and then the steps that prove them.
part of analysis

// Giving isotope peaks moves formulas from kept to rejected. Only ranking by the miss reorders any.
pub proof fn isotopes_only_reject(question: Question) {
  spec plain_question = Question { ..question, isotopes: :not_given }
  claim if analyze(question) returns narrowed {
    if analyze(plain_question) returns plain {
      has_same_formulas(narrowed, plain)
        and (every one in narrowed.ranked { plain.ranked.has(one) })
        and (question.isotopes is :reject_and_rank(_) or keeps_order(narrowed.ranked, plain.ranked))
    }
  }

  if analyze(question) returns narrowed {
    if analyze(plain_question) returns plain {
      follows_rank(question)
      follows_rank(plain_question)
      prove identical(narrowed.fragments, plain.fragments)
      matches = question.searched().matches
      assessed = assess_all(question, plain.fragments, matches)
      plain_assessed = assess_all(plain_question, plain.fragments, matches)
      prove is_permutation(narrowed.ranked, rank(assessed).0)
      prove is_permutation(narrowed.ranked + narrowed.rejected, assessed)
      prove is_permutation(plain.ranked + plain.rejected, plain_assessed)
      same_formulas(narrowed, plain, assessed, plain_assessed)
      prove every i, one in assessed {
        if one.verdict is :kept(_) { one == plain_assessed[i] }
      } by {
        is_assessed_alike(question, plain_question, plain.fragments, one, plain_assessed[i])
      }

      prove every one in narrowed.ranked { plain.ranked.has(one) }
      if question.isotopes is not :reject_and_rank(_) {
        ties_fall_as_found(narrowed.ranked, assessed, matches)
        ties_fall_as_found(plain.ranked, plain_assessed, matches)
        same_order(narrowed.ranked, plain.ranked, matches)
      }
    }
  }
}

// Ranking by the miss changes only the order of the kept formulas, and not that of equal misses.
pub proof fn misses_only_reorder(question: Question, measured: Isotopes) {
  require question.isotopes == :reject_and_rank(measured)

  spec plain_question = Question { ..question, isotopes: :reject_only(measured) }
  claim if analyze(question) returns switched {
    if analyze(plain_question) returns plain {
      identical(switched, Answer { ..plain, ranked: switched.ranked })
        and is_permutation(switched.ranked, plain.ranked)
        and keeps_order_of_equal_misses(measured, switched.ranked, plain.ranked)
    }
  }

  if analyze(question) returns switched {
    if analyze(plain_question) returns plain {
      follows_rank(question)
      follows_rank(plain_question)
      prove identical(switched.fragments, plain.fragments)
      matches = question.searched().matches
      assessed = assess_all(question, plain.fragments, matches)
      plain_assessed = assess_all(plain_question, plain.fragments, matches)
      prove every i, one in assessed { one == plain_assessed[i] } by {
        is_assessed_alike(question, plain_question, plain.fragments, one, plain_assessed[i])
      }
    }
  }
}

// Only the order of the kept formulas differs from what `rank` gives.
proof fn follows_rank(question: Question) {
  claim if analyze(question) returns answer {
    by_mass = rank(assess_all(question, answer.fragments, question.searched().matches))
    answer.rejected == by_mass.1
      and if question.isotopes is :reject_and_rank(measured) {
        answer.ranked == rank_by_miss(measured, by_mass.0)
      } else {
        answer.ranked == by_mass.0
      }
  }

  unfold analyze
}

// A stable sort by fragments and misses leaves the rest of the order as it was.
proof fn equal_misses_stay_in_order(measured: Isotopes, ranked: [Candidate], kept: [Candidate]) {
  require is_in_order(kept, none), keeps_order_of_equal_misses(measured, ranked, kept)
  require every j in 0..ranked.size {
    every i in 0..j {
      if contained(ranked[i]) == contained(ranked[j]) {
        measured.exact_miss(ranked[i].formula) <= measured.exact_miss(ranked[j].formula)
      } else {
        contained(ranked[i]) > contained(ranked[j])
      }
    }
  }

  claim is_in_order(ranked, measured)
}

// The isotope options change a verdict only by the peaks that its formula misses.
proof fn is_assessed_alike(
  question: Question,
  plain_question: Question,
  decomposed: [Fragment],
  one: Candidate,
  plain: Candidate,
) {
  require plain_question == Question { ..question, isotopes: plain_question.isotopes }
  require follows_from_its_formula(question, decomposed, one),
    follows_from_its_formula(plain_question, decomposed, plain)
  require plain.formula == one.formula
  claim if missed_peaks(question, one.formula) == missed_peaks(plain_question, one.formula) {
    plain == one
  }
}

proof fn same_formulas(answer: Answer, other: Answer, ours: [Candidate], theirs: [Candidate]) {
  require is_permutation(answer.ranked + answer.rejected, ours)
  require is_permutation(other.ranked + other.rejected, theirs)
  require ours.size == theirs.size, every i, one in ours { one.formula == theirs[i].formula }
  claim has_same_formulas(answer, other)
}

proof fn ties_fall_as_found(kept: [Candidate], assessed: [Candidate], matches: [Match]) {
  require has_ties_as_in(kept, assessed)
  require assessed.size == matches.size,
    every i, one in assessed { one.formula == matches[i].formula }
  claim has_ties_as_found(kept, matches)
}

proof fn same_order(few: [Candidate], all: [Candidate], matches: [Match]) {
  require every one in few { all.has(one) }
  require few.all_distinct(one => one.formula), search.has_no_repeats(matches)
  require is_in_order(few, none), has_ties_as_found(few, matches)
  require is_in_order(all, none), has_ties_as_found(all, matches)
  claim keeps_order(few, all)
}

// The rest of this file defines the terms that these proofs use.

spec fn keeps_order_of_equal_misses(
  measured: Isotopes,
  ranked: [Candidate],
  plain: [Candidate],
) -> Bool {
  every j in 0..ranked.size {
    every i in 0..j {
      if measured.exact_miss(ranked[i].formula) == measured.exact_miss(ranked[j].formula) {
        appears_before(plain, ranked[i], ranked[j])
      }
    }
  }
}

spec fn has_same_formulas(answer: Answer, other: Answer) -> Bool {
  answer.ranked.size + answer.rejected.size == other.ranked.size + other.rejected.size
    and every theirs in other.ranked + other.rejected {
      any ours in answer.ranked + answer.rejected { ours.formula == theirs.formula }
    }
}

spec fn follow_from_matches(
  question: Question,
  decomposed: [Fragment],
  matches: [Match],
  assessed: [Candidate],
) -> Bool {
  assessed.size == matches.size and every i, one in assessed {
    one.formula == matches[i].formula and follows_from_its_formula(question, decomposed, one)
  }
}

// This leaves nothing open about a candidate, given its formula.
spec fn follows_from_its_formula(
  question: Question,
  decomposed: [Fragment],
  one: Candidate,
) -> Bool {
  has_own_figures(question, one)
    and verdict_follows_checks(question, decomposed, one.formula, one.bonds, one.verdict)
    and has_own_lists(question, decomposed, one.formula, one.bonds, one.verdict)
}

spec fn has_own_lists(
  question: Question,
  decomposed: [Fragment],
  formula: [Count],
  bonds: Bonds,
  verdict: Verdict,
) -> Bool {
  match verdict {
    :kept(supports) | :mismatched(supports, _) =>
      supports == decomposed.map(fragment => fragment.support(formula))
    :badly_bonded(faults) => faults == bonding.faults(bonds, question.checks)
  }
}

// Formulas that nothing else tells apart are in the order that they had before they were ranked.
spec fn has_ties_as_in(ranked: [Candidate], unranked: [Candidate]) -> Bool {
  every j in 0..ranked.size {
    every i in 0..j {
      if may_precede(ranked[j], ranked[i], none) { appears_before(unranked, ranked[i], ranked[j]) }
    }
  }
}

// Any two of the few are in the same order among all.
spec fn keeps_order(few: [Candidate], all: [Candidate]) -> Bool {
  every j in 0..few.size {
    every i in 0..j { appears_before(all, few[i], few[j]) }
  }
}

// Formulas that nothing else tells apart are in the order that the search found them.
spec fn has_ties_as_found(candidates: [Candidate], matches: [Match]) -> Bool {
  every j in 0..candidates.size {
    every i in 0..j {
      if may_precede(candidates[j], candidates[i], none) {
        any late in 0..matches.size {
          matches[late].formula == candidates[j].formula
            and any early in 0..late { matches[early].formula == candidates[i].formula }
        }
      }
    }
  }
}
