// The user's table of elements.
import csv
import ./masses { Mass }

pub type Symbol = Text where is_symbol(it), "must be a capital and at most one small letter"
pub type Valence = Int where 1 <= it <= 255

// The limit keeps a formula's total of atoms or of bonds within 64 bits.
pub type Count = Int where 0 <= it <= 1_000_000_000

pub data Element { symbol: Symbol, mass: Mass, valence: Valence, min: Count, max: Count }
  where min <= max, "min is above max"

Element is csv.Csv

pub type Percent = Decimal(6)
pub type Share = Percent where 0 <= it <= 1000, "must be from 0 to 1,000"

// How common an element's isotopes one and two daltons heavier are, in percent of the listed one.
pub data Abundance { symbol: Symbol, plus1: Share, plus2: Share }

Abundance is csv.Csv

pub type TableError =
  | no_elements
  | repeated(symbol: Text, line: Int)
  | hidden_rows(line: Int)
  | no_isotope_column(name: Text)

pub TableError is Shown {
  fn text(self) -> Text {
    match self {
      :no_elements => "the table has no elements"
      :repeated(symbol, line) => "{symbol} is in the table twice, on line {line}"
      :hidden_rows(line) => "a quote hides the rows after it, on line {line}"
      :no_isotope_column(name) =>
        "{name}: there's no column with this name, and --isotopes needs it"
    }
  }
}

fn is_symbol(text: Str) -> Bool { text.bytes is ['A'..='Z'] | ['A'..='Z', 'a'..='z'] }

const line_breaks = ascii_set("\r\n")
const separators = ascii_set(",\r\n")

// Each of an element's columns but its symbol has a number: its mass, valence, min and max.
const numbers_in_a_row = csv.column_names<Element>().size - 1
const commas_in_a_row = csv.column_names<Element>().size - 1

// What a line of the table should be, and so how many elements it should describe.
table LineKind | own_elements: Int {
  headings     | 0
  element      | 1
}

// CSV reads all that's between two quotes as one cell, so ditto marks on two rows would join them.
// A note may have several lines, so the cells are suspect only if they have the makings of a row.
fn could_hide_a_row(cells: [Text], kind: LineKind) -> Bool {
  has_a_row_in_one_cell(cells) or has_a_row_across_cells(cells, kind)
}

// One cell has a line break and the commas of a whole row. Here N's row is in H's last cell:
//
//     symbol,mass,valence,min,max,source
//     H,1,1,0,9,"
//     N,14,3,0,9,"
fn has_a_row_in_one_cell(cells: [Text]) -> Bool {
  cells.any(cell => has_line_break(cell) and cell.count(",") >= commas_in_a_row)
}

// The line break and the commas are in any of the cells, which describe one element too many. Here
// N's note c has the line break, and its note d has O's row:
//
//     a,b,symbol,mass,valence,min,max,c,d
//     x,x,N,14,3,0,10,",x
//     ",",O,16,2,0,30,x,"
fn has_a_row_across_cells(cells: [Text], kind: LineKind) -> Bool {
  cells.any(cell => has_line_break(cell))
    and cells.sum(cell => cell.count(",")) >= commas_in_a_row
    and elements_in(cells) > kind.own_elements
}

fn has_line_break(cell: Str) -> Bool { cell.find_in(line_breaks) is not none }

// How many elements the cells have a symbol and the numbers for, inside quotes or not.
fn elements_in(cells: [Text]) -> Int {
  text = cells.join(",")
  words = text.split_in(separators).map(word => word.trim())
  symbols = words.count(word => is_symbol(word))
  numbers = words.count(word => word.to_float() is not none)
  min(symbols, numbers / numbers_in_a_row)
}

fn open_table(text: Str) -> csv.Reader {
  var reader = csv.named_reader(text, ',')
  if could_hide_a_row(reader.names, :headings) { fail TableError.hidden_rows(reader.line) }
  reader.rename_columns(name => name.trim().lower_ascii())
  reader
}

// Returns the elements from lightest to heaviest, which is the quickest order to search in.
pub fn read_table(text: Str) -> List<Element> {
  var reader = open_table(text), elements = List<Element>()
  while reader.next() {
    if could_hide_a_row(reader.row, :element) { fail TableError.hidden_rows(reader.line) }
    element = reader.decode<Element>(csv.RecordOptions { trim_cells: true })
    if elements.any(earlier => earlier.symbol == element.symbol) {
      fail TableError.repeated(element.symbol, reader.line)
    }

    elements.push(element)
  }

  if elements.is_empty() { fail TableError.no_elements }
  elements.sort_by(element => (element.mass, element.symbol[..]))
  elements
}

// Reads the isotope columns too, once the rest of the table has been accepted.
pub fn read_table_with_abundances(text: Str) -> (List<Element>, List<Abundance>) {
  claim if succeeds { are_for(result.1, result.0) }

  table = read_table(text)
  var reader = open_table(text), rows = List<Abundance>()
  for name in ["plus1", "plus2"] {
    if not reader.names.has(name) { fail TableError.no_isotope_column(name) }
  }

  while reader.next() {
    rows.push(reader.decode<Abundance>(csv.RecordOptions { trim_cells: true }))
  }

  abundances = table.map(element => {
    rows.first_where(row => row.symbol == element.symbol) else panic("both are from the same rows")
  })

  (table, abundances)
}

pub spec fn are_for(abundances: [Abundance], table: [Element]) -> Bool {
  abundances.size == table.size
    and every i, element in table { abundances[i].symbol == element.symbol }
}
