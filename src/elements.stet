// The user's table of elements.
import csv
import ./masses { Mass }

pub type Symbol = Text where is_symbol(it), "must be a capital and at most one small letter"
pub type Valence = Int where 1 <= it <= 255

// The limit keeps a formula's total of atoms or of bonds within 64 bits.
pub type Count = Int where 0 <= it <= 1_000_000_000

pub data Element { symbol: Symbol, mass: Mass, valence: Valence, min: Count, max: Count }
  where min <= max, "min is above max"

Element is csv.Csv

pub type TableError = no_elements | repeated(symbol: Text, line: Int)

pub TableError is Shown {
  fn text(self) -> Text {
    match self {
      :no_elements => "the table has no elements"
      :repeated(symbol, line) => "{symbol} is in the table twice, on line {line}"
    }
  }
}

fn is_symbol(text: Str) -> Bool { text.bytes is ['A'..='Z'] | ['A'..='Z', 'a'..='z'] }

// Returns the elements from lightest to heaviest, which is the quickest order to search in.
pub fn read_table(text: Str) -> List<Element> {
  var reader = csv.named_reader(text, ','), elements = List<Element>()
  reader.rename_columns(name => name.trim().lower_ascii())
  while reader.next() {
    element = reader.decode<Element>(csv.RecordOptions { trim_cells: true })
    if elements.any(earlier => earlier.symbol == element.symbol) {
      fail TableError.repeated(element.symbol, reader.line)
    }

    elements.push(element)
  }

  if elements.is_empty() { fail TableError.no_elements }
  elements.sort_by(element => (element.mass, element.symbol[..]))
  elements
}
