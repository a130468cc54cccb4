// Compares a formula with the peaks one and two daltons above the molecule's, M+1 and M+2.
//
// The largest tables and counts give figures that don't fit in 128 bits, so these are big integers.
part proofs/isotopes

import big { Integer }
import ./elements { Abundance, Count, Percent }

pub table Shift | label: Str {
  plus1         | "M+1"
  plus2         | "M+2"
}

pub type Signal = Decimal(6)  // This is in any unit.
pub type Height = Signal where 0 <= it <= 1_000_000_000_000
pub type BaseHeight = Height where it > 0
pub data Peak { shift: Shift, height: Height }

// The base is M's height. The peaks are M+1 and then, if it was given, M+2.
pub data Heights { base: BaseHeight, peaks: List<Peak> }

Heights is Shown {
  fn text(self) -> Text { "{@base}{@peaks.map(peak => ",{peak.height}").join("")}" }
}

pub Heights is FromText {
  misfit = "must be two or three heights, such as 100,16.4,2.8, each from 0 to 10^12"
    + " with at most 6 decimal places, and the first above 0"

  fn read(text: Str) -> Heights? {
    var heights = List<Height>()
    for cell in text.split(',') { heights.push(try Height.of(try Signal.read(cell.trim()))) }

    peaks: List<Peak> = match heights {
      [_, one] => [Peak { shift: :plus1, height: one }]
      [_, one, two] => [Peak { shift: :plus1, height: one }, Peak { shift: :plus2, height: two }]
      else => return none
    }

    Heights { base: try BaseHeight.of(heights[0]), peaks }
  }
}

pub type Leeway = Percent where 0 <= it <= 100, "must be from 0 to 100"

// What was measured, and all that's needed to compare a formula with it.
pub data Isotopes {
  abundances: List<Abundance>,  // in the order of the table's elements
  heights: Heights,
  tolerance: Leeway,  // in percent of a peak's measured value
  floor: Leeway,      // in points
}

// Figures are counted in units of 10^-14 percent, since those hold the product of two Percents
// divided by 100. A step is a Percent's last place.
const units_per_percent = 100_000_000_000_000
const units_per_step = 100_000_000

// Returns the peaks that are further from the formula's predictions than is allowed.
pub fn Isotopes.misfits(self, formula: [Count]) -> List<Peak> {
  claim result == @heights.peaks.filter(peak => not @is_allowed(formula, peak))

  @heights.peaks.filter(peak => not @allows(formula, peak))
}

fn Isotopes.allows(self, formula: [Count], peak: Peak) -> Bool {
  claim result == @is_allowed(formula, peak)

  @scaled_distance(formula, peak).compare(@scaled_margin(peak)) <= 0
}

// Adds up how far each of the formula's predictions is from its peak's measured value.
pub fn Isotopes.scaled_miss(self, formula: [Count]) -> Integer {
  claim result.value() == @exact_miss(formula)

  var miss = Integer.from_int(0)
  for peak in @heights.peaks { miss = miss.add(@scaled_distance(formula, peak)) }
  miss
}

fn Isotopes.scaled_distance(self, formula: [Count], peak: Peak) -> Integer {
  claim result.value() == @exact_distance(formula, peak)

  prediction = predict(@abundances, formula, peak.shift).mul_int(@heights.base.units)
  prediction.sub(scaled_value(peak)).abs()
}

// A scaled figure, such as a peak's measured value, is multiplied by M's height so that it's whole.
fn scaled_value(peak: Peak) -> Integer {
  Integer.from_int(peak.height.units).mul_int(100 * units_per_percent)
}

fn Isotopes.scaled_margin(self, peak: Peak) -> Integer {
  relative = i128(@tolerance.units) * peak.height.units
  absolute = i128(@floor.units) * @heights.base.units
  Integer.from_i128(max(relative, absolute)).mul_int(units_per_step)
}

// These four round a figure to hundredths of a percent, only so that it can be shown.

pub fn Isotopes.rounded_value(self, peak: Peak) -> Integer {
  hundredths(scaled_value(peak), @heights.base.units)
}

pub fn Isotopes.rounded_margin(self, peak: Peak) -> Integer {
  hundredths(@scaled_margin(peak), @heights.base.units)
}

pub fn Isotopes.rounded_prediction(self, formula: [Count], peak: Peak) -> Integer {
  spec exact = predicted(atoms_of(@abundances, formula, formula.size), peak.shift)
  claim big.is_rounded_quotient(result.value(), exact, 1_000_000_000_000, :half_even)

  hundredths(predict(@abundances, formula, peak.shift), 1)
}

pub fn Isotopes.rounded_miss(self, formula: [Count]) -> Integer {
  spec hundredth = 1_000_000_000_000 * @heights.base.units
  claim big.is_rounded_quotient(result.value(), @exact_miss(formula), hundredth, :half_even)

  hundredths(@scaled_miss(formula), @heights.base.units)
}

fn hundredths(scaled: Integer, scale: Int) -> Integer {
  require scale > 0

  hundredth = Integer.from_int(scale).mul_int(units_per_percent / 100)
  scaled.div_rounded(hundredth, :half_even) else panic("the scale is above 0")
}

fn predict(abundances: [Abundance], formula: [Count], shift: Shift) -> Integer {
  require formula.size == abundances.size
  claim result.value() == predicted(atoms_of(abundances, formula, formula.size), shift)

  var ones = Integer.from_int(0), twos = Integer.from_int(0), pairs = Integer.from_int(0)
  for i, count in formula {
    invariant ones.value() == atoms_of(abundances, formula, i).sum(atom => atom.plus1.units)
    invariant twos.value() == atoms_of(abundances, formula, i).sum(atom => atom.plus2.units)
    invariant pairs.value() == pair_products(atoms_of(abundances, formula, i))

    proof adding_like_atoms(atoms_of(abundances, formula, i), abundances[i], count)
    if count == 0 { continue }

    // These atoms pair with each other, and with all the earlier ones.
    share = abundances[i].plus1.units
    own_pairs = Integer.from_int(count * (count - 1) / 2).mul_int(share * share)
    pairs = pairs.add(own_pairs).add(ones.mul_int(count * share))
    ones = ones.add_int(count * share)
    twos = twos.add_int(count * abundances[i].plus2.units)
  }

  match shift {
    :plus1 => ones.mul_int(units_per_step)
    :plus2 => twos.mul_int(units_per_step).add(pairs)
  }
}

// The rest of this file defines the terms that the claims use.

// How far the prediction is from the measured value, which is 100 * height / base. This is in
// points, times 10^14 * base.
pub spec fn Isotopes.exact_distance(self, formula: [Count], peak: Peak) -> Int {
  base = @heights.base.units
  prediction = predicted(atoms_of(@abundances, formula, formula.size), peak.shift)
  measured = 100_000_000_000_000 * 100 * peak.height.units
  max(prediction * base - measured, measured - prediction * base)
}

pub spec fn Isotopes.exact_miss(self, formula: [Count]) -> Int {
  @heights.peaks.sum(peak => @exact_distance(formula, peak))
}

// The prediction is within `tolerance` percent of the measured value, or within `floor` points of
// it.
pub spec fn Isotopes.is_allowed(self, formula: [Count], peak: Peak) -> Bool {
  (base, height) = (@heights.base.units, peak.height.units)
  measured = 100_000_000_000_000 * 100 * height
  distance = @exact_distance(formula, peak)
  100 * 1_000_000 * distance <= @tolerance.units * measured
    or 1_000_000 * distance <= @floor.units * 100_000_000_000_000 * base
}

// Has one item for each of the formula's atoms of the first `end` elements.
pub spec fn atoms_of(abundances: [Abundance], formula: [Count], end: Int) -> [Abundance] {
  if end <= 0 or end > abundances.size or end > formula.size { return [] }
  with_more(atoms_of(abundances, formula, end - 1), abundances[end - 1], formula[end - 1])
}

pub spec fn with_more(atoms: [Abundance], atom: Abundance, count: Int) -> [Abundance] {
  if count <= 0 { atoms } else { with_more(atoms, atom, count - 1) + [atom] }
}

// The prediction, atom by atom, in units of 10^-14 percent.
pub spec fn predicted(atoms: [Abundance], shift: Shift) -> Int {
  match shift {
    :plus1 => 100_000_000 * atoms.sum(atom => atom.plus1.units)
    :plus2 => 100_000_000 * atoms.sum(atom => atom.plus2.units) + pair_products(atoms)
  }
}

// Adds up, for each pair of the atoms, the product of their plus1.
pub spec fn pair_products(atoms: [Abundance]) -> Int {
  last = atoms.last() else return 0
  others = atoms[..atoms.size - 1]
  pair_products(others) + last.plus1.units * others.sum(atom => atom.plus1.units)
}
