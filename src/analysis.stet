// Answers the user's question: finds the formulas, checks them and ranks them.
part proofs/analysis

import big { Integer }
import ./bonding { Bonds, Checks, Fault, describes, has_fault }
import ./elements { Count, Element }
import ./formulas { Formula, is_part_of, is_within_limits, units_of, weighs }
import ./fragments { Fragment, Support }
import ./isotopes { Isotopes, Peak }
import ./masses { Mass, Tolerance, Units }
import ./repeats { Repeat }
import ./search { Budget, Cutoff, Match, Outcome }

pub data Question {
  table: List<Element>,
  mass: Mass,
  tolerance: Tolerance,
  fragment_masses: List<Mass>,
  left_out: List<Repeat> = [],  // These are no fragments, and are only reported.
  fragment_tolerance: Tolerance,
  checks: Checks,
  min_fragments: Size,
  isotopes: IsotopeUse,
  budget: Budget,
}

// Isotope peaks reject the formulas that don't fit them, and may also rank the rest by their miss.
pub type IsotopeUse = not_given | reject_only(Isotopes) | reject_and_rank(Isotopes)

pub fn IsotopeUse.measured(self) -> read Isotopes? {
  match self {
    :not_given => none
    :reject_only(measured) | :reject_and_rank(measured) => measured
  }
}

// Why a formula doesn't match the spectrum: the isotope peaks that it doesn't fit, and whether it
// has fewer fragments than are required.
pub data Mismatch { peaks: List<Peak>, has_too_few_fragments: Bool }

// A list of supports has one for each fragment.
pub type Verdict =
  | kept(List<Support>)
  | mismatched(List<Support>, Mismatch)
  | badly_bonded(List<Fault>)

pub data Candidate {
  formula: Formula,
  name: Text,
  units: Units,
  distance: Units,  // from the measured mass
  bonds: Bonds,
  verdict: Verdict,
}

// The number of fragments that support the formula.
pub fn Candidate.score(self) -> Int {
  claim result == contained(self)

  match @verdict {
    :kept(supports) | :mismatched(supports, _) => supports.count(one => one is :contains(_))
    :badly_bonded(_) => 0
  }
}

// The ranked and the rejected formulas are each in order, best first.
pub data Answer {
  ranked: List<Candidate>,
  rejected: List<Candidate>,
  cutoff: Cutoff?,  // of the search for the whole molecule
  fragments: List<Fragment>,
}

pub fn Answer.is_complete(self) -> Bool {
  claim result == not is_cut_short(self)

  @cutoff is none and @fragments.all(fragment => fragment.cutoff is none)
}

// The rules that compare two answers, with and without an isotope option, are in proofs/analysis.
pub fn analyze(question: Question) -> Answer {
  spec listed = result.ranked + result.rejected

  // Every formula within the limits and the tolerance is listed, unless the search was cut short.
  claim if result.cutoff is none {
    every formula: Formula {
      if question.is_met_by(formula) {
        any one in listed { one.formula == formula }
      }
    }
  }

  // No other formula is listed, and none is listed twice.
  claim every one in listed { question.is_met_by(one.formula) }
  claim listed.all_distinct(one => one.formula)

  // Each has its own name and figures, and is kept just when it passes every check.
  claim every one in listed { has_own_figures(question, one) }
  claim every one in listed {
    verdict_follows_checks(question, result.fragments, one.formula, one.bonds, one.verdict)
  }

  claim every one in result.ranked { one.verdict is :kept(_) }
  claim every one in result.rejected { is_rejected(one.verdict) }

  // Both lists are in order, and only the kept formulas are ever ranked by their miss.
  claim is_in_order(result.ranked, question.isotopes.to_rank_by())
  claim is_in_order(result.rejected, none)

  // Each search is on the user's own budget, and the answer has its cutoff and all that it found.
  claim result.cutoff == question.searched().cutoff
  claim listed.size == question.searched().matches.size
  claim has_each_decomposition(question, result.fragments)

  window = masses.window(question.mass, question.tolerance)
  outcome = search.find(question.table, window, question.budget)
  decomposed = question.fragment_masses.map(mass => {
    fragments.decompose(question.table, mass, question.fragment_tolerance, question.budget)
  })

  candidates = assess_all(question, decomposed, outcome.matches)
  spec unranked = candidates
  (kept, rejected) = rank(candidates)
  spec by_mass = kept
  ranked = if question.isotopes is :reject_and_rank(measured) {
    rank_by_miss(measured, kept)
  } else {
    kept
  }

  prove is_permutation(ranked, by_mass)
  prove is_permutation(ranked + rejected, unranked)
  Answer { ranked, rejected, cutoff: outcome.cutoff, fragments: decomposed }
}

// Returns the kept formulas and the rejected ones.
fn rank(take candidates: List<Candidate>) -> (List<Candidate>, List<Candidate>) {
  claim is_permutation(result.0 + result.1, old candidates)
  claim is_in_order(result.0, none)
  claim is_in_order(result.1, none)
  claim has_ties_as_in(result.0, old candidates)
  claim every one in result.0 { one.verdict is :kept(_) }
  claim every one in result.1 { one.verdict is not :kept(_) }

  candidates.sort_by(candidate => (-candidate.score(), candidate.distance, candidate.name[..]))
  kept = candidates.filter(candidate => candidate.verdict is :kept(_))
  (kept, candidates.filter(candidate => candidate.verdict is not :kept(_)))
}

// A miss is too slow to work out at each comparison.
data Contender { candidate: Candidate, score: Int, miss: Integer }

fn Contender.beats(self, other: Contender) -> Bool {
  if @score != other.score { @score > other.score } else { @miss.compare(other.miss) < 0 }
}

// More fragments still rank higher, and then a smaller miss does. Ties stay as they were.
fn rank_by_miss(measured: Isotopes, kept: [Candidate]) -> List<Candidate> {
  proved require is_in_order(kept, none)
  claim is_permutation(result, kept)
  claim keeps_order_of_equal_misses(measured, result, kept)
  claim is_in_order(result, measured)

  var contenders = kept.map(candidate => {
    Contender { candidate, score: candidate.score(), miss: measured.scaled_miss(candidate.formula) }
  })

  contenders.sort_with((one, other) => one.beats(other))
  ranked = contenders.map(one => one.candidate)
  proof equal_misses_stay_in_order(measured, ranked, kept)
  ranked
}

fn assess_all(question: Question, decomposed: [Fragment], matches: [Match]) -> List<Candidate> {
  proved require are_decomposed(question, decomposed)
  proved require search.all_fit(
    question.table,
    masses.window(question.mass, question.tolerance),
    matches,
  )
  claim follow_from_matches(question, decomposed, matches, result)

  matches.map(found => assess(question, decomposed, found))
}

fn assess(question: Question, decomposed: [Fragment], found: Match) -> Candidate {
  proved require are_decomposed(question, decomposed), question.is_met_by(found.formula)
  proved require found.units == units_of(question.table, found.formula)
  claim result.formula == found.formula and follows_from_its_formula(question, decomposed, result)

  bonds = bonding.count_bonds(question.table, found.formula)
  Candidate {
    formula: found.formula,
    name: formulas.name(question.table, found.formula),
    units: found.units,
    distance: (found.units - question.mass.units).abs(),
    bonds,
    verdict: judge(question, decomposed, found.formula, bonds),
  }
}

fn judge(question: Question, decomposed: [Fragment], formula: [Count], bonds: Bonds) -> Verdict {
  proved require are_decomposed(question, decomposed), is_within_limits(question.table, formula)
  claim verdict_follows_checks(question, decomposed, formula, bonds, result)
  claim has_own_lists(question, decomposed, formula, bonds, result)

  // Most formulas end here, which saves trying every piece of every fragment on them.
  faults = bonding.faults(bonds, question.checks)
  if not faults.is_empty() { return :badly_bonded(faults) }

  // A fragment whose search was cut short gets the benefit of the doubt.
  supports = decomposed.map(fragment => fragment.support(formula))
  possible = supports.count(support => support is not :lacks)
  has_too_few_fragments = possible < question.min_fragments
  peaks = question.isotopes.measured()?.misfits(formula) else []
  if peaks.is_empty() and not has_too_few_fragments { return :kept(supports) }

  :mismatched(supports, Mismatch { peaks, has_too_few_fragments })
}

// The rest of this file defines the terms that the claims use.

pub spec fn Question.is_met_by(self, formula: [Count]) -> Bool {
  is_within_limits(@table, formula) and weighs(@table, formula, @mass, @tolerance)
}

pub spec fn Question.searched(self) -> Outcome {
  search.find(@table, masses.window(@mass, @tolerance), @budget)
}

pub spec fn has_each_decomposition(question: Question, decomposed: [Fragment]) -> Bool {
  (table, tolerance) = (question.table, question.fragment_tolerance)
  decomposed.size == question.fragment_masses.size and every i, mass in question.fragment_masses {
    identical(decomposed[i], fragments.decompose(table, mass, tolerance, question.budget))
  }
}

pub spec fn is_cut_short(answer: Answer) -> Bool {
  answer.cutoff is not none or any fragment in answer.fragments { fragment.cutoff is not none }
}

// The peaks whose misses rank the kept formulas, if any do.
pub spec fn IsotopeUse.to_rank_by(self) -> Isotopes? {
  if self is :reject_and_rank(measured) { measured } else { none }
}

pub spec fn is_in_order(candidates: [Candidate], by_miss: Isotopes?) -> Bool {
  every j in 0..candidates.size {
    every i in 0..j { may_precede(candidates[i], candidates[j], by_miss) }
  }
}

// More fragments always rank higher. Then a smaller miss does, if misses count, then a closer mass,
// and then an earlier name.
pub spec fn may_precede(first: Candidate, second: Candidate, by_miss: Isotopes?) -> Bool {
  if contained(first) != contained(second) { return contained(first) > contained(second) }
  if by_miss is some(measured) {
    (miss, other_miss) = (measured.exact_miss(first.formula), measured.exact_miss(second.formula))
    if miss != other_miss { return miss < other_miss }
  }

  if first.distance != second.distance { return first.distance < second.distance }
  first.name <= second.name
}

// A formula that fails a bonding check isn't tried on the fragments.
pub spec fn contained(candidate: Candidate) -> Int {
  match candidate.verdict {
    :kept(supports) | :mismatched(supports, _) =>
      supports.count(one => one is not :lacks | :unknown)
    :badly_bonded(_) => 0
  }
}

pub spec fn are_decomposed(question: Question, decomposed: [Fragment]) -> Bool {
  decomposed.size == question.fragment_masses.size and every i, fragment in decomposed {
    fragment.mass == question.fragment_masses[i]
      and fragment.table == question.table
      and fragment.is_decomposed(question.fragment_tolerance)
  }
}

// The name, the mass, the error and the bonds are those of the candidate's formula.
pub spec fn has_own_figures(question: Question, candidate: Candidate) -> Bool {
  describes(candidate.bonds, question.table, candidate.formula)
    and candidate.name == formulas.name(question.table, candidate.formula)
    and candidate.units == units_of(question.table, candidate.formula)
    and candidate.distance == (candidate.units - question.mass.units).abs()
}

// A rejection always has a reason to show.
pub spec fn is_rejected(verdict: Verdict) -> Bool {
  match verdict {
    :kept(_) => false
    :mismatched(_, mismatch) => mismatch.peaks.size > 0 or mismatch.has_too_few_fragments
    :badly_bonded(faults) => faults.size > 0
  }
}

// A formula is rejected just when it fails a check, and the verdict says which.
pub spec fn verdict_follows_checks(
  question: Question,
  decomposed: [Fragment],
  formula: [Count],
  bonds: Bonds,
  verdict: Verdict,
) -> Bool {
  match verdict {
    :badly_bonded(faults) => faults.size > 0 and every fault: Fault {
      faults.has(fault) == has_fault(bonds, question.checks, fault)
    }
    :kept(supports) | :mismatched(supports, _) => {
      has_too_few = supports.count(one => one is not :lacks) < question.min_fragments
      misfits = missed_peaks(question, formula)
      (verdict is :kept(_)) == (misfits.size == 0 and not has_too_few)
        and (if verdict is :mismatched(_, mismatch) {
          mismatch.peaks == misfits and mismatch.has_too_few_fragments == has_too_few
        })
        and (every fault: Fault { not has_fault(bonds, question.checks, fault) })
        and supports.size == decomposed.size
        and every i, support in supports {
          gives_closest_piece_or_none(question, decomposed[i], formula, support)
        }
    }
  }
}

// The isotope peaks, in order, whose predictions for the formula are outside what's allowed.
pub spec fn missed_peaks(question: Question, formula: [Count]) -> [Peak] {
  :reject_only(measured) | :reject_and_rank(measured) = question.isotopes else return []
  measured.heights.peaks.filter(peak => not measured.is_allowed(formula, peak))
}

// A fragment supports a formula only by a part of it, which is the closest of those that were
// found. It's lacking only if no part would do, and unknown only if none that was found will.
pub spec fn gives_closest_piece_or_none(
  question: Question,
  fragment: Fragment,
  formula: [Count],
  support: Support,
) -> Bool {
  tolerance = question.fragment_tolerance
  match support {
    :contains(piece) => is_part_of(piece, formula)
      and weighs(question.table, piece, fragment.mass, tolerance)
      and every other in fragment.pieces {
        if is_part_of(other.formula, formula) {
          fragment.distance_to(piece) <= fragment.distance_to(other.formula)
        }
      }
    :lacks => every piece: Formula {
      if is_part_of(piece, formula) { not weighs(question.table, piece, fragment.mass, tolerance) }
    }
    :unknown => fragment.cutoff is not none
      and every piece in fragment.pieces { not is_part_of(piece.formula, formula) }
  }
}
