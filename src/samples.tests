// Tables that several modules' tests use.
import ./elements { Element }

pub const chnops_csv: [u8] = embed "../examples/chnops.csv"

// In order: H, C, N, O, P and S.
pub fn chnops() -> List<Element> {
  elements.read_table(chnops_csv.utf8_lossy()) catch e { panic("the sample table is bad: {e}") }
}
