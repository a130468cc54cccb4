import cli
import io
import system
import ./analysis { IsotopeUse, Question, is_cut_short }
import ./bonding { Checks, Rule }
import ./elements { Element }
import ./isotopes { Heights, Isotopes, Leeway }
import ./masses { Mass, Tolerance, exact_text }
import ./repeats { Separated, counts_each_fragment_once }
import ./report
import ./search { Budget }

// Finds the formulas that could have a measured mass. Masses are neutral, and in daltons.
data Options {
  mass: Mass,  // the mass of the whole molecule
  fragments: List<Mass>,  // the masses of its fragments
  elements: cli.File,  // a CSV table with the columns symbol, mass, valence, min and max
  tolerance: Tolerance,  // how far off a mass may be, as in 5ppm or 0.002Da
  fragment_tolerance: Tolerance?,  // the same for fragments, if theirs is different
  skip: List<Rule>,  // turn a bonding check off
  min_dbe: u32?,  // reject formulas with fewer rings and double bonds
  max_dbe: u32?,  // reject formulas with more rings and double bonds
  min_fragments: Size = 0,  // reject formulas that contain fewer of the fragments
  isotopes: Heights?,  // the heights of the peaks, for a table with the columns plus1 and plus2
  isotope_tolerance: Leeway = 10,  // how far off a prediction may be, in percent of its peak
  isotope_floor: Leeway = 0.5,  // the same in points, if that's more
  rank_isotopes: Bool,  // rank by fragments, then by the best match to --isotopes, then by mass
  max_formulas: Size = 100_000,  // cut a search short if it finds more than this
  max_steps: Size = 1_000_000_000,  // cut a search short after trying this many atom counts
}
  where (min_dbe else 0) <= (max_dbe else u32.max_value()), "--min-dbe is above --max-dbe",
    isotopes is not none or not rank_isotopes, "--rank-isotopes needs --isotopes"

Options is cli.Cli {
  mass as "MASS",
  fragments as "FRAGMENT",
  elements as "-e --elements FILE",
  tolerance as "-t --tolerance AMOUNT",
  fragment_tolerance as "--fragment-tolerance AMOUNT",
  skip as "--skip",
  isotopes as "--isotopes M,M+1[,M+2]",
  isotope_tolerance as "--isotope-tolerance PERCENT",
  isotope_floor as "--isotope-floor POINTS"
}

fn Options.tolerance_for_fragments(self) -> Tolerance { @fragment_tolerance else @tolerance }

// Why a command line that was read isn't answered, in the order that they're checked.
type Refusal =
  | too_heavy(fragment: Mass, molecule: Mass)
  | too_few_fragments
  | unreadable_file(reason: Text)
  | bad_table(file: Text, reason: Text)

fn Refusal.message(self) -> Text {
  match self {
    :too_heavy(fragment, molecule) =>
      "fragment {exact_text(fragment)} is heavier than the molecule, "
        + "{exact_text(molecule)}: the molecule's mass comes first (see --help)"
    :too_few_fragments => "--min-fragments is above the number of fragments (see --help)"
    :unreadable_file(reason) => reason
    :bad_table(file, reason) => "{file}: {reason}"
  }
}

const exit_cut_short: u8 = 1
const exit_bad_input: u8 = 2
const exit_output_lost: u8 = 3

fn main() -> u8 {
  // What's answered is what the user asked.
  claim before analysis.analyze(question) {
    (any cli.read<Options>(_, _, _, _, _) returned options { asks(options, question) })
      and any elements.read_table(_) returned table { table == question.table }
  }

  // Nothing is answered if a fragment is too heavy, even one that would be left out.
  claim before analysis.analyze(_) {
    any cli.read<Options>(_, _, _, _, _) returned options { not has_heavy_fragment(options) }
  }

  // The table is read from all of the file that the user named.
  claim before elements.read_table(text) {
    any cli.read<Options>(_, _, _, _, _) returned options { is_text_of(options.elements, text) }
  }

  // The abundances are read with that table, and only if there are isotope peaks.
  claim before analysis.analyze(question) {
    if question.isotopes.measured() is some(measured) {
      any elements.read_table_with_abundances(_) returned read {
        read == (question.table, measured.abundances)
      }
    }
  }

  claim before elements.read_table_with_abundances(text) {
    any cli.read<Options>(_, _, _, _, _) returned options {
      options.isotopes is not none and is_text_of(options.elements, text)
    }
  }

  // A command line that was read is answered, unless the input is bad.
  claim cli.read<Options> failed _ or analysis.analyze called or (result == 2 and is_bad_input())

  // Unless the output is lost, all of the report is printed, and the exit code is 0 for a complete
  // answer and 1 for any other.
  claim analysis.analyze.calls.size <= 1
  claim (result == 3) == io.write_stdout failed _
  claim every analysis.analyze(question) returned answer {
    if result != 3 {
      io.printed() == report.write(question, answer)
        and result == if is_cut_short(answer) { 1 } else { 0 }
    }
  }

  claim if result == 1 {
    io.printed() is some(output) and output.contains("\nCUT SHORT ")
  }

  options = cli.read<Options>("formulas", prints_help: false) catch e {
    if e.reason is not :help { return cli.report(e) }
    return print(e.help.map(line => "{line}\n").join(""), 0)
  }

  question = question_for(options) catch refusal {
    return complain(exit_bad_input, refusal.message())
  }

  answer = analysis.analyze(question)
  print(report.write(question, answer), if answer.is_complete() { 0 } else { exit_cut_short })
}

fn question_for(options: Options) -> Question {
  separated = check_fragments(options)
  text = io.read_text(options.elements.path()) catch e {
    fail Refusal.unreadable_file(e.unquoted())
  }

  (table, isotope_use) = read_elements(options, text) catch e {
    fail Refusal.bad_table(options.elements.text(), "{e}")
  }

  Question {
    table,
    mass: options.mass,
    tolerance: options.tolerance,
    fragment_masses: separated.counted,
    left_out: separated.left_out,
    fragment_tolerance: options.tolerance_for_fragments(),
    checks: Checks { skipped: options.skip, min_dbe: options.min_dbe, max_dbe: options.max_dbe },
    min_fragments: options.min_fragments,
    isotopes: isotope_use,
    budget: Budget { formulas: options.max_formulas, steps: options.max_steps },
  }
}

// Returns the fragments that count and those that are left out, unless they're refused.
fn check_fragments(options: Options) -> Separated {
  if options.first_heavy_fragment() is some(heavy) { fail Refusal.too_heavy(heavy, options.mass) }
  separated = repeats.separate(options.fragments, options.tolerance_for_fragments())
  if options.min_fragments > separated.counted.size { fail Refusal.too_few_fragments }
  separated
}

fn Options.first_heavy_fragment(self) -> Mass? {
  claim (result is not none) == has_heavy_fragment(self)

  molecule = masses.window(@mass, @tolerance)
  @fragments.first_where(mass => masses.window(mass, @tolerance_for_fragments()).is_above(molecule))
}

// The table's isotope columns are read only if there are peaks to compare them with.
fn read_elements(options: Options, text: Str) -> (List<Element>, IsotopeUse) {
  heights = options.isotopes else return (elements.read_table(text), :not_given)
  (table, abundances) = elements.read_table_with_abundances(text)
  (tolerance, floor) = (options.isotope_tolerance, options.isotope_floor)
  measured = Isotopes { abundances, heights, tolerance, floor }
  (table, if options.rank_isotopes { :reject_and_rank(measured) } else { :reject_only(measured) })
}

fn complain(exit_code: u8, message: Str) -> u8 {
  io.report(exit_code, "formulas: {system.unquoted_line(message)}")
}

// Returns `exit_code` if all of the text was written.
fn print(text: Str, exit_code: u8) -> u8 {
  claim if io.write_stdout failed _ {
    result == 3
  } else {
    result == exit_code and io.printed() == text
  }

  io.write_stdout(text) catch e {
    if e.reason is :closed { return exit_output_lost }  // A reader such as `head` has seen enough.
    return complain(exit_output_lost, "the output is incomplete: {e.text()}")
  }

  exit_code
}

// The rest of this file defines the terms that the claims use.

// The question has what the command line says, with each fragment once.
spec fn asks(options: Options, question: Question) -> Bool {
  question.mass == options.mass
    and question.tolerance == options.tolerance
    and question.fragment_tolerance == (options.fragment_tolerance else options.tolerance)
    and counts_each_fragment_once(
      question.fragment_masses, options.fragments, question.fragment_tolerance,
    )
    and question.left_out
      == repeats.separate(options.fragments, question.fragment_tolerance).left_out
    and question.checks.skipped == options.skip
    and question.checks.min_dbe == options.min_dbe
    and question.checks.max_dbe == options.max_dbe
    and question.min_fragments == options.min_fragments
    and question.min_fragments <= question.fragment_masses.size
    and question.isotopes.measured()?.heights == options.isotopes
    and (if question.isotopes.measured() is some(measured) {
      measured.tolerance == options.isotope_tolerance and measured.floor == options.isotope_floor
    })
    and (question.isotopes is :reject_and_rank(_)) == options.rank_isotopes
    and question.budget.formulas == options.max_formulas
    and question.budget.steps == options.max_steps
}

spec fn has_heavy_fragment(options: Options) -> Bool {
  any mass in options.fragments {
    masses.outweighs(
      masses.window(mass, options.fragment_tolerance else options.tolerance),
      masses.window(options.mass, options.tolerance),
    )
  }
}

spec fn is_text_of(file: cli.File, text: Str) -> Bool {
  any io.read_text(path, _) returned contents { path == file.path() and contents == text }
}

// The only reasons to refuse a command line that was read.
spec fn is_bad_input() -> Bool {
  io.read_text failed _
    or elements.read_table failed _
    or elements.read_table_with_abundances failed _
    or any cli.read<Options>(_, _, _, _, _) returned options {
      has_heavy_fragment(options)
        or options.min_fragments
          > repeats.separate(options.fragments, options.tolerance_for_fragments()).counted.size
    }
}
