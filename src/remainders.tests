import ./masses { Daltons }
import ./samples { chnops }

// With the window's ends 0.001 Da apart, this table is for hydrogen and carbon.
fn hydrocarbons() -> RemainderTable { build(chnops(), masses.window(200, :absolute(0.0005)))[2] }

test "a table allows what its elements reach, and what's a window's width above that" {
  table = hydrocarbons()
  for carbons in 1..=8 {
    for hydrogens in 0..=100 {
      total = carbons * 12_000_000_000_000 + hydrogens * 1_007_825_032_230
      expect table.allows(total) and table.allows(total + 1_000_000_000)
    }
  }
}

fn allows(total: Daltons) -> Bool { hydrocarbons().allows(total.units) }

expect allows(78.047)         // benzene
expect not allows(78.5)       // No hydrocarbon this light has that remainder.
expect not allows(10.992175)  // This has carbon's remainder, but is lighter.
expect not allows(2.0157)     // The limits ask for a carbon.
