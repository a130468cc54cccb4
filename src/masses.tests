expect Tolerance.read("5ppm") == :relative(5)
expect Tolerance.read("0.5 PPM") == :relative(0.5)
expect Tolerance.read("0.002Da") == :absolute(0.002)

test "a tolerance needs a unit, and a number that's exact and in range" {
  text = each("5", "ppm", "-1ppm", "-1Da", "2mDa", "1000001ppm", "0.0000000000001Da", "")
  expect Tolerance.read(text) is none
}

test "a tolerance reads back as it's printed" (tolerance: Tolerance) {
  expect Tolerance.read("{tolerance}") == tolerance
}

expect window(200, :relative(5)) == Window { low: 199_999_000_000_000, high: 200_001_000_000_000 }
expect window(1, :absolute(0)) == Window { low: 1_000_000_000_000, high: 1_000_000_000_000 }
expect window(1, :absolute(2)) == Window { low: 1, high: 3_000_000_000_000 }
expect window(1_000_000, :relative(1_000_000)).high == 2_000_000_000_000_000_000
