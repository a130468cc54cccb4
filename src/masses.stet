// Exact masses, and the range of masses that a measurement allows.

// A mass in daltons. Twelve places hold published atomic masses without rounding.
pub type Daltons = Decimal(12)

// A whole number of 10^-12 daltons is what's summed. The limit keeps that within 64 bits.
pub type Mass = Daltons where 0 < it <= 1_000_000, "must be above 0 and at most 1,000,000"
pub const max_units = 2_000_000_000_000_000_000
pub type Units = Int where 0 <= it <= max_units

pub type Ppm = Decimal(6)
pub type RelativeMargin = Ppm where 0 <= it <= 1_000_000
pub type AbsoluteMargin = Daltons where 0 <= it <= 1_000_000
pub type Tolerance = relative(RelativeMargin) | absolute(AbsoluteMargin)

Tolerance is Shown {
  fn text(self) -> Text {
    match self {
      :relative(ppm) => "{ppm.text().without_trailing_zeros()} ppm"
      :absolute(daltons) => "{exact_text(daltons)} Da"
    }
  }
}

pub Tolerance is FromText {
  misfit = "must be a number and a unit, such as 5ppm or 0.002Da"

  fn read(text: Str) -> Tolerance? {
    lower = text.lower_ascii()
    if lower.strip_suffix("ppm") is some(number) {
      return :relative(try RelativeMargin.of(try Ppm.read(number.trim())))
    }

    number = try lower.strip_suffix("da")
    :absolute(try AbsoluteMargin.of(try Daltons.read(number.trim())))
  }
}

// The masses that fit a measurement, including both ends.
pub data Window { low: Units, high: Units } where 1 <= low <= high

pub spec fn is_within_tolerance(units: Int, measured: Mass, tolerance: Tolerance) -> Bool {
  distance = max(units - measured.units, measured.units - units)
  match tolerance {
    :relative(ppm) => distance * 1_000_000 * 1_000_000 <= measured.units * ppm.units
    :absolute(daltons) => distance <= daltons.units
  }
}

pub fn window(measured: Mass, tolerance: Tolerance) -> Window {
  claim every units: Int {
    (result.low <= units <= result.high)
      == (units > 0 and is_within_tolerance(units, measured, tolerance))
  }

  // Rounding down loses nothing, since every sum of masses is a whole number of units.
  margin = match tolerance {
    :relative(ppm) => measured.units.mul_div(ppm.units, 1_000_000_000_000, :floor) else never
    :absolute(daltons) => daltons.units
  }

  // Leaving out 0 leaves out the formula with no atoms.
  Window { low: max(measured.units - margin, 1), high: measured.units + margin }
}

pub fn Window.is_above(self, other: Window) -> Bool {
  claim result == outweighs(self, other)

  @low > other.high
}

// Every mass that fits the fragment is above every mass that fits the molecule.
pub spec fn outweighs(fragment: Window, molecule: Window) -> Bool {
  every piece in fragment.low..=fragment.high {
    every whole in molecule.low..=molecule.high { piece > whole }
  }
}

pub fn exact_text(daltons: Daltons) -> Text { daltons.text().without_trailing_zeros() }
