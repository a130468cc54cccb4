import ./masses { Daltons, Mass }
import ./samples { chnops, unlimited }

// The model weighs every formula within the limits, and skips nothing.
fn every_formula(table: [Element]) -> List<(Formula, Int)> {
  var all: List<(Formula, Int)> = [([], 0)]
  for element in table {
    var longer = List<(Formula, Int)>()
    for (counts, units) in all {
      for count in element.min..=element.max {
        var formula = copy counts
        formula.push(count)
        longer.push((formula, units + count * element.mass.units))
      }
    }

    all = longer
  }

  all
}

fn expect_same_as_model(table: [Element], window: Window) {
  expected = every_formula(table).filter(((_, units)) => window.low <= units <= window.high)
  outcome = find(table, window, unlimited)
  expect outcome.cutoff is none
  expect outcome.matches.map(found => (found.formula, Int(found.units))).sorted()
    == expected.sorted()
}

type Few = Int where 0 <= it <= 5
type Scale = Int where 0 <= it <= 12

// An element, and how many of its atoms the window is aimed at.
data Pick { digits: u16, scale: Scale, extra: u16, min: Few, spread: Few, aim: Few }
type Picks = List<Pick> where 1 <= it.size <= 4

// The window is aimed at a formula, since one that's anywhere else is nearly always empty.
test "finds what weighing every formula finds" (picks: Picks, below: u32, above: u32) {
  var table = List<Element>(), aim = 0
  for pick in picks {
    units = Int(pick.digits) * 10.pow(pick.scale) / 8 + pick.extra + 1
    mass = Daltons.units(units)
    table.push(Element {
      symbol: "X",
      mass,
      valence: 1,
      min: pick.min,
      max: pick.min + pick.spread,
    })

    aim += (pick.min + pick.aim) * units
  }

  expect_same_as_model(table, Window { low: max(aim - below, 1), high: max(aim + above, 1) })
}

test "finds what weighing every formula finds, with real masses" {
  table = chnops().map(element => Element { ..element, max: element.max / 5 })
  measurements: List<Mass> = [16.0313, 78.04695, 194.080376, 301.1, 420.2]
  for measured in measurements {
    expect_same_as_model(table, masses.window(measured, each(:relative(20), :absolute(0.6))))
  }
}

const caffeine: Formula = [10, 8, 4, 2, 0, 0]
const caffeine_units = 194_080_375_579_160

fn finds_caffeine(low: Units, high: Units) -> Bool {
  find(chnops(), Window { low, high }, unlimited).matches.any(found => found.formula == caffeine)
}

test "the last decimal place decides whether a formula fits" {
  expect finds_caffeine(caffeine_units, caffeine_units)
  expect not finds_caffeine(caffeine_units + 1, caffeine_units + 1_000_000)
  expect not finds_caffeine(caffeine_units - 1_000_000, caffeine_units - 1)
}

test "a search is cut short only if there's a formula that it has no room for" {
  window = masses.window(194.080376, :relative(50))
  all = find(chnops(), window, unlimited).matches
  expect find(chnops(), window, Budget { ..unlimited, formulas: all.size })
    == Outcome { matches: all, cutoff: none }
  expect find(chnops(), window, Budget { ..unlimited, formulas: all.size - 1 })
    == Outcome { matches: all[..all.size - 1], cutoff: :too_many_formulas }
}

test "a search that runs out of steps says so" {
  window = masses.window(194.080376, :relative(50))
  expect find(chnops(), window, Budget { ..unlimited, steps: 20 }).cutoff == :too_many_steps
}

test "a search is cut short only if it needs another step" {
  // For CH2 it tries one carbon, and then two hydrogens.
  table = elements.read_table("symbol,mass,valence,min,max\nH,1,1,0,9\nC,12,4,0,9")
  window = masses.window(14, :absolute(0))
  expect find(table, window, Budget { ..unlimited, steps: 2 }).cutoff is none
  expect find(table, window, Budget { ..unlimited, steps: 1 })
    == Outcome { matches: [], cutoff: :too_many_steps }
}

// Trying every count that isn't too heavy takes over 5 million steps.
test "the remainder tables skip nearly all of the counts" {
  window = masses.window(610.153385, :relative(1))
  expect find(chnops(), window, Budget { ..unlimited, steps: 20_000 }).cutoff is none
}
