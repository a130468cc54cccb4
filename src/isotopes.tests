import ./elements { Share }

const carbon = Abundance { symbol: "C", plus1: 1, plus2: 0 }
const oxygen = Abundance { symbol: "O", plus1: 0.5, plus2: 0.25 }

// Carbon dioxide has 2%, and 0.5% plus (0.5 + 0.5 + 0.25) / 100.
expect predict([carbon, oxygen], [1, 2], :plus1).decimal() == "200000000000000"
expect predict([carbon, oxygen], [1, 2], :plus2).decimal() == "51250000000000"

// One atom makes no pair.
expect predict([carbon, oxygen], [1, 0], :plus2).is_zero()

type Few = Int where 0 <= it <= 5

test "a prediction is the sum over each atom and each pair" (rows: List<(Share, Share, Few)>) {
  abundances = rows.map(((plus1, plus2, _)) => Abundance { symbol: "X", plus1, plus2 })
  formula: List<Count> = rows.map(row => Count(row.2))
  var atoms = List<Abundance>()
  for i, count in formula { atoms.grow_by(count, abundances[i]) }

  var plus1 = i128(0), plus2 = i128(0)
  for i, atom in atoms {
    plus1 += atom.plus1.units * 100_000_000
    plus2 += atom.plus2.units * 100_000_000
    for other in atoms[..i] { plus2 += atom.plus1.units * other.plus1.units }
  }

  expect predict(abundances, formula, :plus1).to_i128() == plus1
  expect predict(abundances, formula, :plus2).to_i128() == plus2
}

test "a billion atoms of each of 702 elements, with the largest shares, don't overflow" {
  abundances = List.filled(702, Abundance { symbol: "X", plus1: 1000, plus2: 1000 })
  formula = List.filled(702, Count(1_000_000_000))
  expect predict(abundances, formula, :plus1).decimal() == "70200000000000000000000000000"
  expect predict(abundances, formula, :plus2).decimal()
    == "246401999999719200000000000000000000000000"
}

test "two or three heights are read with every digit" {
  expect Heights.read("0.000001, 1000000000000 ,0") == Heights {
    base: 0.000001,
    peaks: [Peak { shift: :plus1, height: 1_000_000_000_000 }, Peak { shift: :plus2, height: 0 }],
  }

  expect Heights.read("999999999999.999999,16.4")
    == Heights { base: 999_999_999_999.999999, peaks: [Peak { shift: :plus1, height: 16.4 }] }
}

expect Heights.read(each("", "100", "100,", "100,10,", "100,,1", ",10,1", "100,10,1,0")) is none
expect Heights.read(each("0,1", "-1,1", "1,-0.000001", "1,1,-1", "1,x", "1,0.0000001")) is none
expect Heights.read(each("1000000000000.000001,1", "1,1,1000000000000.000001", "1,1e30")) is none

fn measured(heights: Str, tolerance: Leeway, floor: Leeway) -> Isotopes {
  Isotopes {
    abundances: [carbon, oxygen],
    heights: Heights.read(heights) else never,
    tolerance,
    floor,
  }
}

// Carbon dioxide would have 2% and 0.5125%.
fn missed(heights: Str, tolerance: Leeway, floor: Leeway) -> Text {
  measured(heights, tolerance, floor).misfits([1, 2]).map(peak => "{peak.shift.label}").join(" ")
}

test missed {
  "100,2,0.5125", 0, 0                     => ""
  "100,2.000001,0.512499", 0, 0            => "M+1 M+2"
  "100,2,0.512501", 0, 0                   => "M+2"
  "100,2", 0, 0                            => ""
  "1000000000000,20000000000.000001", 0, 0 => "M+1"
  "3,0.075", 20, 0                         => ""
  "3,0.075", 19.999999, 0                  => "M+1"
  "100,1.6", 25, 0                         => ""
  "100,1.599999", 25, 0                    => "M+1"
  "100,2.5,0.0125", 10, 0.5                => ""
  "100,2.500001,0.012499", 10, 0.5         => "M+1 M+2"
  "100,0,0", 100, 0.5125                   => "M+1"
  "0.000001,1000000000000", 100, 0         => ""
  "0.000001,1000000000000", 99.999999, 100 => "M+1"
}

test "a figure is rounded from its exact value, and a half goes to the even digit" {
  (heights, value, margin) = each(
    ("800,1", 12, 6),
    ("800,3", 38, 19),
    ("400,1", 25, 12),
    ("400,3", 75, 38),
    ("800000000000,1000000000.000001", 13, 6),
  )

  isotopes = measured(heights, 50, 0)
  peak = isotopes.heights.peaks[0]
  expect isotopes.rounded_value(peak).to_int() == value
  expect isotopes.rounded_margin(peak).to_int() == margin
}

test "a prediction's half goes to the even digit too" {
  isotopes = measured("1,1,1", 0, 0)
  plus2 = isotopes.heights.peaks[1]
  expect isotopes.rounded_prediction([1, 1], plus2).to_int() == 26   // 0.255
  expect isotopes.rounded_prediction([3, 1], plus2).to_int() == 30   // 0.295
  expect isotopes.rounded_prediction([2, 4], plus2).to_int() == 106  // 1.065
}

// Carbon dioxide would have 2% and 0.5125%. The miss is in hundredths of a point.
fn shown_miss(heights: Str) -> Text { measured(heights, 0, 0).rounded_miss([1, 2]).decimal() }

test shown_miss {
  "100,2,0.5125"                    => "0"
  "100,2.3"                         => "30"
  "100,1.7"                         => "30"
  "100,2.3,0.2125"                  => "60"  // One above and one below don't cancel.
  "100,2.004,0.5165"                => "1"   // It's the sum that's rounded.
  "100,2.125"                       => "12"
  "100,2.135"                       => "14"
  "1000000000000,21250000000.00001" => "13"
  "3,1"                             => "3133"
}

// C would have 1% and C3 would have 3%, so 2% is just between them.
fn compare_misses(heights: Str) -> Int {
  isotopes = measured(heights, 0, 0)
  isotopes.scaled_miss([1, 0]).compare(isotopes.scaled_miss([3, 0]))
}

test compare_misses {
  "1000000000000,19999999999.999999" => -1
  "1000000000000,20000000000"        => 0
  "1000000000000,20000000000.000001" => 1
}
