// What several modules' tests use.
import ./elements { Element }
import ./search { Budget }

pub const unlimited = Budget { formulas: 1 << 40, steps: 1 << 40 }

pub const isotope_header = "symbol,mass,valence,min,max,plus1,plus2\n"
pub const chnops_csv: [u8] = embed "../examples/chnops.csv"
pub const ten_elements_csv: [u8] = embed "../test/ten.csv"

// In order: H, C, N, O, P and S.
pub fn chnops() -> List<Element> {
  elements.read_table(chnops_csv.utf8_lossy()) catch e { panic("the sample table is bad: {e}") }
}
