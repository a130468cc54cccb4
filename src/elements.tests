import ./samples { isotope_header }

const header = "symbol,mass,valence,min,max\n"

fn refusal(text: Str) -> Text {
  _ = read_table(text) catch e { return "{e}" }
  "accepted"
}

test "a table is read exactly, and sorted by mass" {
  expect read_table("{header}Cl,34.968852682,1,0,2\nH,1.007825031898,1,3,90\n") == [
    Element { symbol: "H", mass: 1.007825031898, valence: 1, min: 3, max: 90 },
    Element { symbol: "Cl", mass: 34.968852682, valence: 1, min: 0, max: 2 },
  ]
}

test "a table may come from a spreadsheet, or be typed with spaces" {
  text = "\u{feff}Max, Min, Symbol, Mass, Valence, Name\r\n\r\n9, 1, C, 12, 4, carbon\r\n"
  expect read_table(text) == [Element { symbol: "C", mass: 12, valence: 4, min: 1, max: 9 }]
}

test "a bad table is refused, with the place and the reason" {
  expect refusal("") == "the table has no elements"
  expect refusal(header) == "the table has no elements"
  expect refusal("{header}C,12,4,0,9\nC,13,4,0,9\n") == "C is in the table twice, on line 3"
  expect refusal("{header}c,12,4,0,9\n")
    == "symbol: must be a capital and at most one small letter, on line 2"
  expect refusal("{header}C,0,4,0,9\n") == "mass: must be above 0 and at most 1,000,000, on line 2"
  expect refusal("{header}C,12.0000000000001,4,0,9\n")
    == "mass: must be a number with at most 12 decimal places, on line 2"
  expect refusal("{header}C,12,0,0,9\n") == "valence: must be 1 to 255, on line 2"
  expect refusal("{header}C,12,4,-1,9\n") == "min: must be 0 to 1000000000, on line 2"
  expect refusal("{header}C,12,4,10,9\n") == "min is above max, on line 2"
  expect refusal("symbol,mass,min,max\nC,12,0,9\n")
    == "valence: there's no column with this name, on line 2"
}

test "ditto marks that would hide an element are refused" {
  text = """
    symbol,mass,valence,min,max,source
    C,12,4,1,80,NIST
    H,1.00782503223,1,0,160,"
    N,14.00307400443,3,0,10,"
    O,15.99491461957,2,0,30,AME
    """
  expect refusal(text) == "a quote hides the rows after it, on line 3"
}

expect refusal("symbol,mass,valence,min,max,\"\nH,1,1,0,9,\"\nC,12,4,0,9,x\n")
  == "a quote hides the rows after it, on line 1"

test "ditto marks in several columns are refused too, if they would hide an element" {
  text = """
    a,b,symbol,mass,valence,min,max,c,d
    x,x,N,14,3,0,10,",x
    ",",O,16,2,0,30,x,"
    """
  expect refusal(text) == "a quote hides the rows after it, on line 2"
}

test "so are those on a row that has a proper note of two lines" {
  text = """
    a,b,symbol,mass,valence,min,max,c,d
    "a,x,C,12,4,1,8,","
    x,",N,14,3,1,7,"a
    b","a,b"
    """
  expect refusal(text) == "a quote hides the rows after it, on line 2"
}

test "each rule on hidden rows catches a table that the other doesn't" {
  only_commas: List<Text> = ["H", "1", "1", "0", "9", "\n,,,,"]
  expect has_a_row_in_one_cell(only_commas) and not has_a_row_across_cells(only_commas, :element)

  spread: List<Text> = ["N", "14", "3", "0", "10", "x\n", ",O,16,2,0,30,"]
  expect has_a_row_across_cells(spread, :element) and not has_a_row_in_one_cell(spread)
}

test "the headings should describe no element, though a row should describe one" {
  cells: List<Text> = ["x\n", ",O,16,2,0,30,"]
  expect could_hide_a_row(cells, :headings) and not could_hide_a_row(cells, :element)
}

// Notes as a spreadsheet would write them, and as a person might type them.
const proper_notes: List<Text> = ["", "NIST", "\"Wang, Audi\"", "\"5\"\" disk\"", "\"AME,\n2020\""]
const typed_notes: List<Text> = ["\"", "\"NIST", "NIST\"", "\"\"", "NIST, 2020", "#"]

const line_ends: List<Text> = ["\n", "\r\n", "\r"]
const rows: List<Text> = ["symbol,mass,valence,min,max", "H,1,1,0,9", "C,12,4,1,8", "N,14,3,2,7"]

// A row of the table, with a note at each of the given columns, which are in rising order.
fn with_notes(row: Str, columns: [Int], notes: [Text]) -> Text {
  var cells = row.split(',').map(cell => "{cell}")
  for i, column in columns { cells.insert(column, notes[i]) }
  cells.join(",")
}

test "whatever the notes say, every row is read as it's written or the table is refused" {
  column = each(0, 2, 5)
  notes = proper_notes + typed_notes
  first_row = each(0..3)
  (first, second) = (each(notes), each(notes))
  end = each(line_ends)
  var text = ""
  for i, row in rows {
    note = if i == first_row { first } else if i == 3 { second } else { "x" }
    text.add(with_notes(row, [column], [note]) + if first_row <= i < 3 { end } else { "\n" })
  }

  table = read_table(text) catch _ {
    expect typed_notes.has(first) or typed_notes.has(second) or end == "\r"
    return
  }

  expect table == read_table(rows.join("\n"))
}

const note_columns: List<List<Int>> = [[0, 1, 7, 8], [0, 3, 4, 8], [2, 3, 6, 7], [5, 6, 7, 8]]

test "wherever two lines have ditto marks, every row is read or the table is refused" {
  (columns, end, upper) = (each(note_columns), each(line_ends), each(0..3))
  for marks in 0..256 {
    var text = ""
    for i, row in rows {
      bits = if i == upper { marks % 16 } else if i == upper + 1 { marks / 16 } else { 0 }
      notes = List.filled_by(4, n => if (bits >> n) % 2 == 1 { "\"" } else { "note {n}" })
      text.add(with_notes(row, columns, notes) + if i == upper { end } else { "\n" })
    }

    table = read_table(text) catch _ { continue }
    expect table == read_table(rows.join("\n"))
  }
}

test "a quoted note with any line break is accepted, unless it has four commas" {
  (columns, end, commas) = (each(note_columns), each(line_ends), each(0..=4))
  other = each("x", "\"a, b,\nc, d\"", "\"a, b,\rc, d\"", "\"a, b, c, d, e, f, g, h, i\"")
  var notes: List<Text> = [other, other, other, other]
  notes[each(0..4)] = "\"AME{end}2020{",".repeat(commas)}\""
  text =
    with_notes(rows[0], columns, ["a", "b", "c", "d"]) + "\n" + with_notes(rows[1], columns, notes)
  if commas < 4 {
    expect read_table(text) == read_table(rows[..2].join("\n"))
  } else {
    expect refusal(text) == "a quote hides the rows after it, on line 2"
  }
}

type Fraction = Int where 0 <= it < 1_000_000_000_000
type Whole = Int where 1 <= it < 1_000_000

test "no digit of a mass is lost" (whole: Whole, fraction: Fraction) {
  table = read_table("{header}C,{whole}.{fraction.zero_pad(12)},4,0,9\n")
  expect table[0].mass.units == whole * 1_000_000_000_000 + fraction
}

fn abundances_in(text: Str) -> List<Abundance> { read_table_with_abundances(text).1 }

fn abundance_refusal(text: Str) -> Text {
  _ = abundances_in(text) catch e { return "{e}" }
  "accepted"
}

test "abundances are read exactly, and in the order of the elements" {
  text = "Plus2, symbol,mass,valence,min,max, PLUS1\n1000, B,11,3,0,2, 0\n0.000001,H,1,1,0,9,999.999999\n"
  expect abundances_in(text) == [
    Abundance { symbol: "H", plus1: 999.999999, plus2: 0.000001 },
    Abundance { symbol: "B", plus1: 0, plus2: 1000 },
  ]
}

test "a bad abundance is refused by its column, but only if abundances are asked for" {
  (cell, reason) = each(
    ("", "is empty, but must be a number with at most 6 decimal places"),
    (" ", "is empty, but must be a number with at most 6 decimal places"),
    ("n/a", "must be a number with at most 6 decimal places"),
    ("0.0000001", "must be a number with at most 6 decimal places"),
    ("-0.000001", "must be from 0 to 1,000"),
    ("1000.000001", "must be from 0 to 1,000"),
  )

  (column, cells) = each(("plus1", "{cell},0"), ("plus2", "0,{cell}"))
  text = "{isotope_header}H,1,1,0,9,0,0\nC,12,4,0,0,{cells}\n"
  expect abundance_refusal(text) == "{column}: {reason}, on line 3"
  expect read_table(text) == read_table("{header}H,1,1,0,9\nC,12,4,0,0\n")
}

expect abundance_refusal("{header}C,12,4,0,9\n")
  == "plus1: there's no column with this name, and --isotopes needs it"

expect abundance_refusal("symbol,mass,valence,min,max,plus1\nC,12,4,0,9,1\n")
  == "plus2: there's no column with this name, and --isotopes needs it"
