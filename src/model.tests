// A slow, plain model of the program, written from the README and the notes. It weighs every
// formula, and calls none of the program's code.
import ./bonding { Fault, Rule }
import ./search { Cutoff }

// The model's atoms weigh whole daltons, so ties and totals on a window's edge are common.
pub data Atom { symbol: Text, mass: Int, valence: Int, max: Int, plus1: Int, plus2: Int }

pub const atoms: List<Atom> = [
  Atom { symbol: "H", mass: 1, valence: 1, max: 8, plus1: 1, plus2: 0 },
  Atom { symbol: "C", mass: 12, valence: 4, max: 3, plus1: 5, plus2: 0 },
  Atom { symbol: "N", mass: 14, valence: 3, max: 2, plus1: 2, plus2: 1 },
  Atom { symbol: "O", mass: 16, valence: 2, max: 2, plus1: 3, plus2: 2 },
  Atom { symbol: "Cl", mass: 35, valence: 1, max: 1, plus1: 0, plus2: 8 },
]

pub type Whole = Int where 1 <= it <= 140  // The heaviest formula weighs 139.
pub type Few = Int where 0 <= it <= 3
pub type Margin = daltons(Few) | fortieths(Few)  // A fortieth is 25,000 ppm.
pub type Room = Int where 0 <= it <= 12
pub type Base = Int where 1 <= it <= 8
pub type Height = Int where 0 <= it <= 100
pub type Leeway = Int where 0 <= it <= 100

// M's height is in hundreds, so that the others are often near a prediction.
pub data Spectrum { hundreds: Base, plus1: Height, plus2: Height? }

pub fn Spectrum.text(self) -> Text {
  "{100 * @hundreds},{@plus1}{@plus2.map(height => ",{height}") else ""}"
}

// All that a user can choose, apart from --max-steps.
pub data Case {
  needs_carbon: Bool,
  mass: Whole,
  fragments: List<Whole>,
  margin: Margin,
  fragment_margin: Margin?,
  skipped: List<Rule>,
  min_dbe: Few?,
  max_dbe: Few?,
  min_fragments: Few,
  spectrum: Spectrum?,
  isotope_tolerance: Leeway?,
  isotope_floor: Leeway?,
  rank_isotopes: Bool,
  max_formulas: Room?,
}

// Drawn masses lean toward small ones, so tests also try this case on each mass.
pub fn busy_case(mass: Whole) -> Case {
  Case {
    needs_carbon: false,
    mass,
    fragments: [15, 28, 43, 50],
    margin: :daltons(1),
    fragment_margin: :fortieths(1),
    skipped: [:parity],
    min_dbe: none,
    max_dbe: 3,
    min_fragments: 2,
    spectrum: none,
    isotope_tolerance: none,
    isotope_floor: none,
    rank_isotopes: false,
    max_formulas: none,
  }
}

// The isotope peaks grow with the mass, so that some formulas fit them and some don't.
pub fn busy_isotope_case(mass: Whole) -> Case {
  spectrum = Spectrum { hundreds: 1, plus1: 4 + mass / 6, plus2: mass / 16 }
  Case { ..busy_case(mass), spectrum, isotope_tolerance: 25, isotope_floor: 2 }
}

// Wide margins keep many formulas, whose fragments, misses and errors each give another order.
pub fn busy_ranking_case(mass: Whole) -> Case {
  Case {
    ..busy_isotope_case(mass),
    margin: :daltons(3),
    min_fragments: 1,
    isotope_floor: 6,
    rank_isotopes: true,
  }
}

fn Case.least(self, atom: Atom) -> Int {
  if @needs_carbon and atom.symbol == "C" { 1 } else { 0 }
}

// The rows aren't in order of mass, as a user's needn't be.
pub fn Case.csv(self) -> Text {
  var text = "symbol,mass,valence,min,max,plus1,plus2\n"
  for atom in atoms.sorted_by(one => one.symbol[..]) {
    text.add("{atom.symbol},{atom.mass},{atom.valence},{@least(atom)},{atom.max},")
    text.add("{atom.plus1},{atom.plus2}\n")
  }

  text
}

pub fn Margin.text(self) -> Text {
  match self {
    :daltons(daltons) => "{daltons} Da"
    :fortieths(parts) => "{parts * 25_000} ppm"
  }
}

fn Margin.allows(self, measured: Int, mass: Int) -> Bool {
  match self {
    :daltons(daltons) => (mass - measured).abs() <= daltons
    :fortieths(parts) => 40 * (mass - measured).abs() <= parts * measured
  }
}

fn Margin.width_in_fortieths(self, measured: Int) -> Int {
  match self {
    :daltons(daltons) => 40 * daltons
    :fortieths(parts) => parts * measured
  }
}

pub fn Case.margin_for_fragments(self) -> Margin { @fragment_margin else @margin }

// Returns the fragments that count, and each one that's left out with the one that it repeats.
pub fn Case.separate_repeats(self) -> (List<Whole>, List<(Whole, Whole)>) {
  var counted = List<Whole>(), left_out = List<(Whole, Whole)>()
  for i, fragment in @fragments {
    if @fragments[..i].has(fragment) { continue }
    near = counted.filter(earlier => @margin_for_fragments().allows(earlier, fragment))
    if near.is_empty() { counted.push(fragment) } else { left_out.push((fragment, near[0])) }
  }

  (counted, left_out)
}

// The fitting masses needn't be whole, so this compares the edges, in fortieths of a dalton.
pub fn Case.is_too_heavy(self, fragment: Int) -> Bool {
  lightest = 40 * fragment - @margin_for_fragments().width_in_fortieths(fragment)
  lightest > 40 * @mass + @margin.width_in_fortieths(@mass)
}

// Many cases are refused for a heavy fragment, so the command is also tried without those.
pub fn Case.with_and_without_heavy_fragments(self) -> List<Case> {
  fragments = @fragments.filter(fragment => not @is_too_heavy(fragment))
  if fragments == @fragments { return [self] }
  [self, Case { ..self, fragments, min_fragments: min(@min_fragments, fragments.size) }]
}

pub data Molecule { counts: List<Int>, mass: Int }

// Those with the fewest of the heavy elements come first, which is how a search meets them.
fn list_molecules() -> List<Molecule> {
  var all: List<Molecule> = [Molecule { counts: [], mass: 0 }]
  for atom in atoms {
    var longer = List<Molecule>()
    for count in 0..=atom.max {
      for one in all {
        longer.push(Molecule { counts: one.counts + [count], mass: one.mass + count * atom.mass })
      }
    }

    all = longer
  }

  all.filter(one => one.mass > 0)
}

const molecules: List<Molecule> = list_molecules()

pub fn Molecule.name(self) -> Text {
  hill_order = if @counts[1] > 0 { [1, 0, 4, 2, 3] } else { [1, 4, 0, 2, 3] }
  var name = ""
  for i in hill_order {
    if @counts[i] > 0 { name.add(atoms[i].symbol) }
    if @counts[i] > 1 { name.add("{@counts[i]}") }
  }

  name
}

// Has one item for each atom.
pub fn Molecule.valences(self) -> List<Int> {
  var valences = List<Int>()
  for i, atom in atoms { valences.grow_by(@counts[i], atom.valence) }
  valences
}

pub fn Molecule.twice_dbe(self) -> Int { 2 + @valences().sum(valence => valence - 2) }

fn Molecule.holds(self, piece: Molecule) -> Bool {
  for i, count in piece.counts {
    if count > @counts[i] { return false }
  }

  true
}

fn Case.faults(self, molecule: Molecule) -> List<Fault> {
  valences = molecule.valences()
  ends = valences.sum()
  var broken = List<Rule>()
  if ends % 2 == 1 { broken.push(:parity) }
  if ends / 2 < valences.size - 1 { broken.push(:connected) }
  if valences.any(valence => valence > ends - valence) { broken.push(:partners) }

  var faults = broken.filter(rule => not @skipped.has(rule)).map(rule => Fault.breaks(rule))
  if @min_dbe is some(n) and molecule.twice_dbe() < 2 * n { faults.push(:dbe_below(u32(n))) }
  if @max_dbe is some(n) and molecule.twice_dbe() > 2 * n { faults.push(:dbe_above(u32(n))) }
  faults
}

// An exact number of percent.
pub data Fraction { top: Int, bottom: Int }

fn Fraction.is_at_most(self, other: Fraction) -> Bool { @top * other.bottom <= other.top * @bottom }

// The peak that's `shift` daltons above the molecule's.
pub data Reading { shift: Int, value: Fraction, allowed: Fraction }

pub fn Case.readings(self) -> List<Reading> {
  spectrum = @spectrum else return []
  var heights: List<Int> = [spectrum.plus1]
  if spectrum.plus2 is some(height) { heights.push(height) }

  floor = Fraction { top: @isotope_floor.map(points => 2 * points) else 1, bottom: 2 }
  List.filled_by(heights.size, i => {
    value = Fraction { top: 100 * heights[i], bottom: 100 * spectrum.hundreds }
    share = Fraction { top: value.top * (@isotope_tolerance else 10), bottom: value.bottom * 100 }
    Reading { shift: i + 1, value, allowed: if share.is_at_most(floor) { floor } else { share } }
  })
}

pub fn Molecule.prediction(self, shift: Int) -> Fraction {
  var all = List<Atom>()
  for i, atom in atoms { all.grow_by(@counts[i], atom) }
  if shift == 1 {
    return Fraction { top: all.sum(atom => atom.plus1), bottom: 1 }
  }

  var top = 100 * all.sum(atom => atom.plus2)
  for i, atom in all {
    for other in all[..i] { top += atom.plus1 * other.plus1 }
  }

  Fraction { top, bottom: 100 }
}

fn Reading.distance(self, molecule: Molecule) -> Fraction {
  prediction = molecule.prediction(@shift)
  difference = prediction.top * @value.bottom - @value.top * prediction.bottom
  Fraction { top: difference.abs(), bottom: prediction.bottom * @value.bottom }
}

fn Reading.allows(self, molecule: Molecule) -> Bool { @distance(molecule).is_at_most(@allowed) }

// The fraction isn't reduced, so all of a case's misses have the same bottom.
pub fn Case.miss(self, molecule: Molecule) -> Fraction {
  var sum = Fraction { top: 0, bottom: 1 }
  for reading in @readings() {
    distance = reading.distance(molecule)
    top = sum.top * distance.bottom + distance.top * sum.bottom
    sum = Fraction { top, bottom: sum.bottom * distance.bottom }
  }

  sum
}

// What one search finds, closest first.
pub data Found { mass: Int, molecules: List<Molecule>, cutoff: Cutoff? }

// The model takes no steps, so it's told which searches ran out of them. For the molecule's search,
// which is 0, and each fragment's, `met` has the number of formulas that it had found by then.
pub data StepLimit { steps: Int = 0, met: Map<Int, Int> = Map() }

fn Case.search(self, mass: Int, fitting: [Molecule], met_by_last_step: Int?) -> Found {
  var met = fitting.first_items(@max_formulas else fitting.size)
  var cutoff: Cutoff? = if met.size < fitting.size { :too_many_formulas } else { none }
  if met_by_last_step is some(count) { (met, cutoff) = (met.first_items(count), :too_many_steps) }
  Found { mass, molecules: met.sorted_by(one => (one.mass - mass).abs()), cutoff }
}

// A mark is what's shown under a fragment: the name of a piece, "-" or "?".
pub data Row { molecule: Molecule, faults: List<Fault>, missed: List<Reading>, marks: List<Text> }

fn mark(molecule: Molecule, fragment: Found) -> Text {
  if fragment.molecules.first_where(piece => molecule.holds(piece)) is some(piece) {
    return piece.name()
  }

  if fragment.cutoff is none { "-" } else { "?" }
}

pub fn Row.score(self) -> Int { @marks.count(one => one is not "-" | "?") }

pub fn Case.has_enough_fragments(self, row: Row) -> Bool {
  row.marks.count(one => one != "-") >= @min_fragments
}

pub data Expected { whole: Found, fragments: List<Found>, kept: List<Row>, rejected: List<Row> }

pub fn Case.expected(self, limit: StepLimit = StepLimit {}) -> Expected {
  allowed = molecules.filter(one => one.counts[1] >= @least(atoms[1]))
  whole = @search(@mass, allowed.filter(one => @margin.allows(@mass, one.mass)), limit.met.get(0))

  margin = @margin_for_fragments()
  var fragments = List<Found>()
  for i, mass in @fragments {
    pieces = molecules.filter(one => margin.allows(mass, one.mass))
    fragments.push(@search(mass, pieces, limit.met.get(i + 1)))
  }

  var kept = List<Row>(), rejected = List<Row>()
  for molecule in whole.molecules {
    faults = @faults(molecule)
    marks = if faults.is_empty() { fragments.map(one => mark(molecule, one)) } else { [] }
    missed = if faults.is_empty() {
      @readings().filter(one => not one.allows(molecule))
    } else {
      []
    }

    row = Row { molecule, faults, missed, marks }
    is_kept = faults.is_empty() and missed.is_empty() and @has_enough_fragments(row)
    edit rows = if is_kept { kept } else { rejected }
    rows.push(row)
  }

  Expected {
    whole,
    fragments,
    kept: @best_first(kept, by_miss: @rank_isotopes),
    rejected: @best_first(rejected, by_miss: false),
  }
}

fn Case.best_first(self, rows: [Row], by_miss: Bool) -> List<Row> {
  rows.sorted_by(row => {
    miss = if by_miss { @miss(row.molecule).top } else { 0 }
    (-row.score(), miss, (row.molecule.mass - @mass).abs(), row.molecule.name())
  })
}
