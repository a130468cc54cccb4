// What several modules' tests use.
import ./elements { Element }
import ./search { Budget }

pub const unlimited = Budget { formulas: 1 << 40, steps: 1 << 40 }

pub const isotope_header = "symbol,mass,valence,min,max,plus1,plus2\n"
pub const chnops_csv: [u8] = embed "../examples/chnops.csv"
pub const ten_elements_csv: [u8] = embed "../test/ten.csv"

// In order: H, C, N, O, P and S.
pub fn chnops() -> List<Element> {
  elements.read_table(chnops_csv.utf8_lossy()) catch e { panic("the sample table is bad: {e}") }
}

pub fn table_of(rows: Str) -> Text { "{isotope_header}{rows}\n" }

pub const caffeine_csv = table_of("""
  C,12,4,5,20,1.0816,0
  H,1.00782503223,1,0,40,0.0115,0
  N,14.00307400443,3,0,4,0.3653,0
  O,15.99491461957,2,0,6,0.0381,0.2055
  S,31.9720711744,2,0,2,0.7896,4.4742
  """)
