// Answers the user's question: finds the formulas, checks them and ranks them.
part proofs/analysis

import big { Integer }
import ./bonding { Bonds, Checks, Fault, describes, has_fault }
import ./elements { Count, Element }
import ./formulas { Formula, is_part_of, is_within_limits, units_of, weighs }
import ./fragments { Fragment, Support }
import ./isotopes { Isotopes, Peak }
import ./masses { Mass, Tolerance, Units }
import ./repeats { Repeat }
import ./search { Budget, Cutoff, Match }

pub data Question {
  table: List<Element>,
  mass: Mass,
  tolerance: Tolerance,
  fragment_masses: List<Mass>,
  left_out: List<Repeat> = [],  // These are no fragments, and are only reported.
  fragment_tolerance: Tolerance,
  checks: Checks,
  min_fragments: Size,
  isotopes: IsotopeUse,
  budget: Budget,
}

// Isotope peaks reject the formulas that don't fit them, and may also rank the rest by their miss.
pub type IsotopeUse = not_given | reject_only(Isotopes) | reject_and_rank(Isotopes)

pub fn IsotopeUse.measured(self) -> read Isotopes? {
  match self {
    :not_given => none
    :reject_only(measured) | :reject_and_rank(measured) => measured
  }
}

// Why a formula doesn't match the spectrum: the isotope peaks that it doesn't fit, and whether it
// has fewer fragments than are required.
pub data Mismatch { peaks: List<Peak>, has_too_few_fragments: Bool }

// A list of supports has one for each fragment.
pub type Verdict =
  | kept(List<Support>)
  | mismatched(List<Support>, Mismatch)
  | badly_bonded(List<Fault>)

pub data Candidate {
  formula: Formula,
  name: Text,
  units: Units,
  distance: Units,  // from the measured mass
  bonds: Bonds,
  verdict: Verdict,
}

// The number of fragments that support the formula.
pub fn Candidate.score(self) -> Int {
  claim result == contained(self)

  match @verdict {
    :kept(supports) | :mismatched(supports, _) => supports.count(one => one is :contains(_))
    :badly_bonded(_) => 0
  }
}

// The ranked and the rejected formulas are each in order, best first.
pub data Answer {
  ranked: List<Candidate>,
  rejected: List<Candidate>,
  cutoff: Cutoff?,  // of the search for the whole molecule
  fragments: List<Fragment>,
}

pub fn Answer.is_complete(self) -> Bool {
  claim result == not is_cut_short(self)

  @cutoff is none and @fragments.all(fragment => fragment.cutoff is none)
}

pub fn analyze(question: Question) -> Answer {
  // Every formula within the limits and the tolerance is there, unless the search was cut short.
  claim if result.cutoff is none {
    every formula: Formula {
      if question.is_met_by(formula) {
        (any one in result.ranked { one.formula == formula })
          or any one in result.rejected { one.formula == formula }
      }
    }
  }

  // Nothing is marked as cut short unless its search was, on the user's own budget. Even then, all
  // that it found is there.
  spec searched =
    search.find(question.table, masses.window(question.mass, question.tolerance), question.budget)
  claim result.cutoff == searched.cutoff
  claim result.ranked.size + result.rejected.size == searched.matches.size
  claim every fragment in result.fragments {
    identical(
      fragment,
      fragments.decompose(
        question.table, fragment.mass, question.fragment_tolerance, question.budget,
      ),
    )
  }

  claim are_decomposed(question, result.fragments)
  claim every one in result.ranked {
    is_right(question, result.fragments, one) and one.verdict is :kept(_)
  }

  claim every one in result.rejected {
    is_right(question, result.fragments, one) and is_rejected(one.verdict)
  }

  claim every one in result.ranked + result.rejected {
    one.name == formulas.name(question.table, one.formula)
  }

  claim (result.ranked + result.rejected).all_distinct(one => one.formula)
  claim is_in_order(result.rejected)
  claim if question.isotopes is :reject_and_rank(measured) {
    is_in_order_of_miss(measured, result.ranked)
  } else {
    is_in_order(result.ranked) and has_ties_as_found(result.ranked, searched.matches)
  }

  // Whatever the options, a formula is never ranked below one with fewer fragments.
  claim every j in 0..result.ranked.size {
    every i in 0..j { contained(result.ranked[i]) >= contained(result.ranked[j]) }
  }

  // These leave nothing open about the ranking, so that two answers can be compared.
  claim every one in result.ranked + result.rejected { search.lists(searched.matches, one.formula) }
  claim every found in searched.matches {
    any one in result.ranked + result.rejected { one.formula == found.formula }
  }

  claim every one in result.ranked + result.rejected {
    has_own_supports(result.fragments, one.formula, one.verdict)
  }

  // Only the order of the kept formulas differs from what `rank` gives.
  spec assessed = searched.matches.map(found => assess(question, result.fragments, found))
  claim result.rejected == rank(assessed).1
  claim if question.isotopes is :reject_and_rank(measured) {
    is_permutation(result.ranked, rank(assessed).0)
      and keeps_order_of_equal_misses(measured, result.ranked, rank(assessed).0)
  } else {
    result.ranked == rank(assessed).0
  }

  window = masses.window(question.mass, question.tolerance)
  outcome = search.find(question.table, window, question.budget)
  decomposed = question.fragment_masses.map(mass => {
    fragments.decompose(question.table, mass, question.fragment_tolerance, question.budget)
  })

  candidates = outcome.matches.map(found => assess(question, decomposed, found))
  spec unranked = candidates
  (kept, rejected) = rank(candidates)
  spec by_mass = kept
  ranked = if question.isotopes is :reject_and_rank(measured) {
    rank_by_miss(measured, kept)
  } else {
    kept
  }

  prove is_permutation(ranked, by_mass)
  prove is_permutation(ranked + rejected, unranked)
  proof permutation_distinct(ranked + rejected, unranked, one => one.formula)
  Answer { ranked, rejected, cutoff: outcome.cutoff, fragments: decomposed }
}

// Giving isotope peaks moves formulas from kept to rejected. Only ranking by the miss reorders any.
pub proof fn isotopes_only_reject(question: Question) {
  claim if analyze(question) returns narrowed {
    if analyze(Question { ..question, isotopes: :not_given }) returns plain {
      has_same_formulas(narrowed, plain)
        and (every one in narrowed.ranked { plain.ranked.has(one) })
        and (question.isotopes is :reject_and_rank(_) or keeps_order(narrowed.ranked, plain.ranked))
    }
  }

  plain_question = Question { ..question, isotopes: :not_given }
  if analyze(question) returns narrowed {
    if analyze(plain_question) returns plain {
      prove identical(narrowed.fragments, plain.fragments)
      prove every one in narrowed.ranked { plain.ranked.has(one) } by {
        prove every other in plain.ranked + plain.rejected {
          if other.formula == one.formula { other == one }
        } by {
          is_judged_alike(question, plain.fragments, one, other)
        }
      }

      matches = search.find(
        question.table,
        masses.window(question.mass, question.tolerance),
        question.budget,
      ).matches
      if question.isotopes is not :reject_and_rank(_) {
        same_order(narrowed.ranked, plain.ranked, matches)
      }
    }
  }
}

// Ranking by the miss changes only the order of the kept formulas, and not that of equal misses.
pub proof fn misses_only_reorder(question: Question, measured: Isotopes) {
  require question.isotopes == :reject_and_rank(measured)
  claim if analyze(question) returns switched {
    if analyze(Question { ..question, isotopes: :reject_only(measured) }) returns plain {
      identical(switched, Answer { ..plain, ranked: switched.ranked })
        and is_permutation(switched.ranked, plain.ranked)
        and keeps_order_of_equal_misses(measured, switched.ranked, plain.ranked)
    }
  }

  plain_question = Question { ..question, isotopes: :reject_only(measured) }
  if analyze(question) returns switched {
    if analyze(plain_question) returns plain {
      prove identical(switched.fragments, plain.fragments)
      window = masses.window(question.mass, question.tolerance)
      matches = search.find(question.table, window, question.budget).matches

      prove matches.map(found => assess(question, plain.fragments, found))
        == matches.map(found => assess(plain_question, plain.fragments, found))
    }
  }
}

// Returns the kept formulas and the rejected ones.
fn rank(take candidates: List<Candidate>) -> (List<Candidate>, List<Candidate>) {
  claim is_permutation(result.0 + result.1, old candidates)
  claim is_in_order(result.0)
  claim is_in_order(result.1)
  claim every j in 0..result.0.size {
    every i in 0..j {
      if may_precede(result.0[j], result.0[i]) {
        appears_before(old candidates, result.0[i], result.0[j])
      }
    }
  }

  claim every one in result.0 { one.verdict is :kept(_) }
  claim every one in result.1 { one.verdict is not :kept(_) }

  candidates.sort_by(candidate => (-candidate.score(), candidate.distance, candidate.name[..]))
  kept = candidates.filter(candidate => candidate.verdict is :kept(_))
  (kept, candidates.filter(candidate => candidate.verdict is not :kept(_)))
}

// A miss is too slow to work out at each comparison.
data Contender { candidate: Candidate, score: Int, miss: Integer }

fn Contender.beats(self, other: Contender) -> Bool {
  if @score != other.score { @score > other.score } else { @miss.compare(other.miss) < 0 }
}

// More fragments still rank higher, and then a smaller miss does. Ties stay as they were.
fn rank_by_miss(measured: Isotopes, kept: [Candidate]) -> List<Candidate> {
  proved require is_in_order(kept)
  claim is_permutation(result, kept)
  claim is_in_order_of_miss(measured, result)
  claim keeps_order_of_equal_misses(measured, result, kept)

  var contenders = kept.map(candidate => {
    Contender { candidate, score: candidate.score(), miss: measured.scaled_miss(candidate.formula) }
  })

  contenders.sort_with((one, other) => one.beats(other))
  contenders.map(one => one.candidate)
}

fn assess(question: Question, decomposed: [Fragment], found: Match) -> Candidate {
  proved require are_decomposed(question, decomposed), question.is_met_by(found.formula)
  proved require found.units == units_of(question.table, found.formula)
  claim result.formula == found.formula and is_right(question, decomposed, result)
  claim result.name == formulas.name(question.table, found.formula)

  bonds = bonding.count_bonds(question.table, found.formula)
  Candidate {
    formula: found.formula,
    name: formulas.name(question.table, found.formula),
    units: found.units,
    distance: (found.units - question.mass.units).abs(),
    bonds,
    verdict: judge(question, decomposed, found.formula, bonds),
  }
}

fn judge(question: Question, decomposed: [Fragment], formula: [Count], bonds: Bonds) -> Verdict {
  proved require are_decomposed(question, decomposed), is_within_limits(question.table, formula)
  claim is_fair(question, decomposed, formula, bonds, result)
  claim has_own_supports(decomposed, formula, result)

  // Most formulas end here, which saves trying every piece of every fragment on them.
  faults = bonding.faults(bonds, question.checks)
  if not faults.is_empty() { return :badly_bonded(faults) }

  // A fragment whose search was cut short gets the benefit of the doubt.
  supports = decomposed.map(fragment => fragment.support(formula))
  possible = supports.count(support => support is not :lacks)
  has_too_few_fragments = possible < question.min_fragments
  peaks = question.isotopes.measured()?.misfits(formula) else []
  if peaks.is_empty() and not has_too_few_fragments { return :kept(supports) }

  :mismatched(supports, Mismatch { peaks, has_too_few_fragments })
}

// The rest of this file defines the terms that the claims use.

pub spec fn Question.is_met_by(self, formula: [Count]) -> Bool {
  is_within_limits(@table, formula) and weighs(@table, formula, @mass, @tolerance)
}

pub spec fn is_cut_short(answer: Answer) -> Bool {
  answer.cutoff is not none or any fragment in answer.fragments { fragment.cutoff is not none }
}

pub spec fn is_in_order(candidates: [Candidate]) -> Bool {
  every i in 0..candidates.size {
    every j in 0..i { may_precede(candidates[j], candidates[i]) }
  }
}

// More fragments always rank higher, then a closer mass does, and then an earlier name.
pub spec fn may_precede(first: Candidate, second: Candidate) -> Bool {
  if contained(first) != contained(second) { return contained(first) > contained(second) }
  if first.distance != second.distance { return first.distance < second.distance }
  first.name <= second.name
}

// More fragments rank higher here too, and then a smaller miss does.
pub spec fn is_in_order_of_miss(measured: Isotopes, ranked: [Candidate]) -> Bool {
  every j in 0..ranked.size {
    every i in 0..j {
      if contained(ranked[i]) == contained(ranked[j]) {
        measured.exact_miss(ranked[i].formula) <= measured.exact_miss(ranked[j].formula)
      } else {
        contained(ranked[i]) > contained(ranked[j])
      }
    }
  }
}

pub spec fn keeps_order_of_equal_misses(
  measured: Isotopes,
  ranked: [Candidate],
  plain: [Candidate],
) -> Bool {
  every j in 0..ranked.size {
    every i in 0..j {
      if measured.exact_miss(ranked[i].formula) == measured.exact_miss(ranked[j].formula) {
        appears_before(plain, ranked[i], ranked[j])
      }
    }
  }
}

pub spec fn has_same_formulas(answer: Answer, other: Answer) -> Bool {
  answer.ranked.size + answer.rejected.size == other.ranked.size + other.rejected.size
    and every theirs in other.ranked + other.rejected {
      any ours in answer.ranked + answer.rejected { ours.formula == theirs.formula }
    }
}

pub spec fn has_own_supports(decomposed: [Fragment], formula: [Count], verdict: Verdict) -> Bool {
  match verdict {
    :kept(supports) | :mismatched(supports, _) =>
      supports == decomposed.map(fragment => fragment.support(formula))
    :badly_bonded(_) => true
  }
}

// Any two of the few are in the same order among all.
pub spec fn keeps_order(few: [Candidate], all: [Candidate]) -> Bool {
  every j in 0..few.size {
    every i in 0..j { appears_before(all, few[i], few[j]) }
  }
}

// Formulas that nothing else tells apart are in the order that the search found them.
pub spec fn has_ties_as_found(candidates: [Candidate], matches: [Match]) -> Bool {
  every j in 0..candidates.size {
    every i in 0..j {
      if may_precede(candidates[j], candidates[i]) {
        any late in 0..matches.size {
          matches[late].formula == candidates[j].formula
            and any early in 0..late { matches[early].formula == candidates[i].formula }
        }
      }
    }
  }
}

// A formula that fails a bonding check isn't tried on the fragments.
pub spec fn contained(candidate: Candidate) -> Int {
  match candidate.verdict {
    :kept(supports) | :mismatched(supports, _) =>
      supports.count(one => one is not :lacks | :unknown)
    :badly_bonded(_) => 0
  }
}

pub spec fn are_decomposed(question: Question, decomposed: [Fragment]) -> Bool {
  decomposed.size == question.fragment_masses.size and every i, fragment in decomposed {
    fragment.mass == question.fragment_masses[i]
      and fragment.is_decomposed(question.table, question.fragment_tolerance)
  }
}

pub spec fn is_right(question: Question, decomposed: [Fragment], candidate: Candidate) -> Bool {
  question.is_met_by(candidate.formula)
    and candidate.units == units_of(question.table, candidate.formula)
    and candidate.distance == (candidate.units - question.mass.units).abs()
    and describes(candidate.bonds, question.table, candidate.formula)
    and is_fair(question, decomposed, candidate.formula, candidate.bonds, candidate.verdict)
}

// A rejection always has a reason to show.
pub spec fn is_rejected(verdict: Verdict) -> Bool {
  match verdict {
    :kept(_) => false
    :mismatched(_, mismatch) => mismatch.peaks.size > 0 or mismatch.has_too_few_fragments
    :badly_bonded(faults) => faults.size > 0
  }
}

// A formula is rejected just when it fails a check, and the verdict says which.
pub spec fn is_fair(
  question: Question,
  decomposed: [Fragment],
  formula: [Count],
  bonds: Bonds,
  verdict: Verdict,
) -> Bool {
  match verdict {
    :badly_bonded(faults) => faults.size > 0 and every fault: Fault {
      faults.has(fault) == has_fault(bonds, question.checks, fault)
    }
    :kept(supports) | :mismatched(supports, _) => {
      has_too_few = supports.count(one => one is not :lacks) < question.min_fragments
      misfits = missed_peaks(question, formula)
      (verdict is :kept(_)) == (misfits.size == 0 and not has_too_few)
        and (if verdict is :mismatched(_, mismatch) {
          mismatch.peaks == misfits and mismatch.has_too_few_fragments == has_too_few
        })
        and (every fault: Fault { not has_fault(bonds, question.checks, fault) })
        and supports.size == decomposed.size
        and every i, support in supports { is_true(question, decomposed[i], formula, support) }
    }
  }
}

// The isotope peaks, in order, whose predictions for the formula are outside what's allowed.
pub spec fn missed_peaks(question: Question, formula: [Count]) -> [Peak] {
  :reject_only(measured) | :reject_and_rank(measured) = question.isotopes else return []
  measured.heights.peaks.filter(peak => not measured.is_allowed(formula, peak))
}

// A fragment supports a formula only by a part of it, which is the closest of those that were
// found. It's lacking only if no part would do, and unknown only if none that was found will.
pub spec fn is_true(
  question: Question,
  fragment: Fragment,
  formula: [Count],
  support: Support,
) -> Bool {
  tolerance = question.fragment_tolerance
  match support {
    :contains(piece) => is_part_of(piece, formula)
      and weighs(question.table, piece, fragment.mass, tolerance)
      and every other in fragment.pieces {
        if is_part_of(other.formula, formula) {
          fragment.distance_to(question.table, piece)
            <= fragment.distance_to(question.table, other.formula)
        }
      }
    :lacks => every piece: Formula {
      if is_part_of(piece, formula) { not weighs(question.table, piece, fragment.mass, tolerance) }
    }
    :unknown => fragment.cutoff is not none
      and every piece in fragment.pieces { not is_part_of(piece.formula, formula) }
  }
}
