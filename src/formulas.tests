import ./samples { chnops }

expect name(chnops(), [10, 8, 4, 2, 0, 0]) == "C8H10N4O2"
expect name(chnops(), [2, 0, 0, 4, 0, 1]) == "H2O4S"

test "hydrogen comes second only if there's carbon" {
  table = elements.read_table("symbol,mass,valence,min,max\nH,1,1,0,9\nC,12,4,0,9\nBr,79,1,0,9")
  expect name(table, [3, 1, 1]) == "CH3Br"
  expect name(table, [1, 0, 1]) == "BrH"
}
