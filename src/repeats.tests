test "the edge is within, and parts per million are of the earlier mass" {
  expect separate([100, 99], :relative(10_000))
    == Separated { counted: [100], left_out: [Repeat { mass: 99, earlier: 100 }] }
  expect separate([99, 100], :relative(10_000)).counted == [99, 100]
  expect separate([100, 98.999999999999, 101.000000000001], :relative(10_000)).left_out == []
}

test "the first earlier mass is named, and not the closest or the lightest" {
  expect separate([13, 10, 11], :absolute(2)).left_out == [Repeat { mass: 11, earlier: 13 }]
}

expect separate([10, 10.0, 10.000000000001], :absolute(0))
  == Separated { counted: [10, 10.000000000001], left_out: [] }
