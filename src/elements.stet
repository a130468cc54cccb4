// The user's table of elements.
import csv
import ./masses { Mass }

pub type Symbol = Text where is_symbol(it), "must be a capital and at most one small letter"
pub type Valence = Int where 1 <= it <= 255

// The limit keeps a formula's total of atoms or of bonds within 64 bits.
pub type Count = Int where 0 <= it <= 1_000_000_000

pub data Element { symbol: Symbol, mass: Mass, valence: Valence, min: Count, max: Count }
  where min <= max, "min is above max"

Element is csv.Csv

pub type TableError = no_elements | repeated(symbol: Text, line: Int) | hidden_rows(line: Int)

pub TableError is Shown {
  fn text(self) -> Text {
    match self {
      :no_elements => "the table has no elements"
      :repeated(symbol, line) => "{symbol} is in the table twice, on line {line}"
      :hidden_rows(line) => "a quote hides the rows after it, on line {line}"
    }
  }
}

fn is_symbol(text: Str) -> Bool { text.bytes is ['A'..='Z'] | ['A'..='Z', 'a'..='z'] }

// CSV reads all that's between two quotes as one cell, so ditto marks on two rows would join them.
// A note may have several lines, but not with the commas of a whole row.
fn could_hide_a_row(cells: [Text]) -> Bool {
  commas_in_a_row = csv.column_names<Element>().size - 1
  cells.sum(cell => if cell.has('\n') { cell.count(",") } else { 0 }) >= commas_in_a_row
}

// Returns the elements from lightest to heaviest, which is the quickest order to search in.
pub fn read_table(text: Str) -> List<Element> {
  var reader = csv.named_reader(text, ','), elements = List<Element>()
  if could_hide_a_row(reader.names) { fail TableError.hidden_rows(reader.line) }
  reader.rename_columns(name => name.trim().lower_ascii())
  while reader.next() {
    if could_hide_a_row(reader.row) { fail TableError.hidden_rows(reader.line) }
    element = reader.decode<Element>(csv.RecordOptions { trim_cells: true })
    if elements.any(earlier => earlier.symbol == element.symbol) {
      fail TableError.repeated(element.symbol, reader.line)
    }

    elements.push(element)
  }

  if elements.is_empty() { fail TableError.no_elements }
  elements.sort_by(element => (element.mass, element.symbol[..]))
  elements
}
