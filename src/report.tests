test mass_text {
  194_080_375_579_160 => "194.080376"
  1_000_000_499_999   => "1.000000"
  1_000_000_500_000   => "1.000000"
  1_000_001_500_000   => "1.000002"
  999_999_999_999     => "1.000000"
}

test error_text {
  100, 99_999_900_000_000  => "+1.00"
  100, 100_000_100_000_000 => "-1.00"
  100, 100_000_000_499_999 => "0.00"
  100, 100_000_000_500_000 => "0.00"
  100, 100_000_000_500_001 => "-0.01"
  100, 100_000_001_500_000 => "-0.02"
}

// This has more digits than a float holds.
expect error_text(0.000000000001, 1_502_700_527_104) == "-1502700527103000000.00"

test "an error is the exact one, to the nearest hundredth" (measured: Mass, units: Units) {
  var hundredths = i128(0)
  text = error_text(measured, units)
  for digit in text.bytes.filter_map(byte => byte.to_digit(10)) {
    hundredths = 10 * hundredths + digit
  }

  if text.starts_with("-") { hundredths = -hundredths }
  slip = hundredths * measured.units - i128(measured.units - units) * 100_000_000
  expect 2 * max(slip, -slip) <= measured.units
}
