import cli
import ./masses { Daltons, Mass, Tolerance, exact_text }

// Finds the formulas that could have a measured mass. Masses are neutral, and in daltons.
data Options {
  mass: Mass,            // the mass of the whole molecule
  tolerance: Tolerance,  // how far off a mass may be, as in 5ppm or 0.002Da
}

Options is cli.Cli { mass as "MASS", tolerance as "-t --tolerance AMOUNT" }

fn main() -> u8 {
  options = cli.read<Options>("formulas") catch e { return cli.report(e) }
  window = masses.window(options.mass, options.tolerance)
  low = exact_text(Daltons.units(window.low))
  high = exact_text(Daltons.units(window.high))
  Console.print("{low} to {high} Da")
  0
}
