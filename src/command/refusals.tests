// What the command refuses, and with which message.
import server/scenarios
import ../main { expect_report, refusal, run_on, too_heavy }
import ../samples { caffeine_csv, chnops_csv, table_of, ten_elements_csv }

test "bad input is refused" with scenarios {
  expect run_on("symbol,mass,valence,min,max\nC,12,4,5,1\n", "16 -t 5ppm")
    == refusal("t.csv: min is above max, on line 2")
  expect run_on(chnops_csv, "16 -t 5ppm -e missing.csv")
    == refusal("missing.csv: no such file or folder")
  expect run_on(chnops_csv, "16 -t 5ppm --min-dbe 3 --max-dbe 2")
    == refusal("--min-dbe is above --max-dbe (see --help)")
  expect run_on(chnops_csv, "16 12 12.0 -t 5ppm --min-fragments 2")
    == refusal("--min-fragments is above the number of fragments (see --help)")
  expect run_on(chnops_csv, "0 -t 5ppm")
    == refusal("MASS: must be above 0 and at most 1,000,000 (see --help)")
  expect run_on(chnops_csv, "16 -t 5")
    == refusal("--tolerance must be a number and a unit, such as 5ppm or 0.002Da (see --help)")
}

test "bad isotope input is refused, by the name of its option or column" with scenarios {
  table = table_of("C,12,4,1,2,1,0\nO,16,2,0,2,0.5,")
  expect run_on(table, "44 -t 0Da --isotopes {each("100,2,0.5", "100,2")}") == refusal(
    "t.csv: plus2: is empty, but must be a number with at most 6 decimal places, on line 3"
  )
  for heights in ["0,2,0.5", "-1,2", "100", "100,2,1,0", "100,2.0000001", "1000000000001,2"] {
    expect run_on(chnops_csv, "44 -t 0Da --isotopes {heights}") == refusal(
      "--isotopes must be two or three heights, such as 100,16.4,2.8, each from 0 to 10^12"
        + " with at most 6 decimal places, and the first above 0 (see --help)"
    )
  }

  for option in ["--isotope-tolerance", "--isotope-floor"] {
    for start in ["44 -t 0Da", "44 -t 0Da --isotopes 100,2"] {
      out_of_range = "{option}: must be from 0 to 100 (see --help)"
      expect run_on(chnops_csv, "{start} {option} -0.000001") == refusal(out_of_range)
      expect run_on(chnops_csv, "{start} {option} 100.000001") == refusal(out_of_range)
      expect run_on(chnops_csv, "{start} {option} 0.0000001")
        == refusal("{option} has to be a number with at most 6 decimal places (see --help)")
    }
  }
}

test "--rank-isotopes is refused without --isotopes" with scenarios {
  expect run_on(chnops_csv, "194.08 -t 3ppm --rank-isotopes")
    == refusal("--rank-isotopes needs --isotopes (see --help)")
}

test "a rising list of masses is refused, by its first fragment" with scenarios {
  expect run_on(chnops_csv, "109.064 137.0589 194.0804 -t 3ppm") == too_heavy("137.0589", "109.064")
}

test "a slip of the decimal point is refused" with scenarios {
  expect run_on(ten_elements_csv, "194.0804 1940.804 -t 3ppm --min-fragments 1")
    == too_heavy("1940.804", "194.0804")
}

test "a fragment just past the edge is too heavy, even if it would be left out" with scenarios {
  masses = "194.0804 {each("", "194.0834")} 194.083400000001"
  options = "-t 0.001Da --fragment-tolerance 0.002Da"
  expect run_on(caffeine_csv, "{masses} {options}") == too_heavy("194.083400000001", "194.0804")
}

test "a mass that's left out doesn't count toward --min-fragments" with scenarios {
  expect run_on(caffeine_csv, "194.0804 90.0503 90.0504 -t 3ppm --min-fragments 2")
    == refusal("--min-fragments is above the number of fragments (see --help)")
}

test "ditto marks that would hide oxygen are refused, however the line ends" with scenarios {
  start = "symbol,mass,valence,min,max,note\nC,12,4,1,80,NIST\nH,1.00782503223,1,0,160,NIST\n"
  end = each("\n", "\r\n", "\r")
  table = "{start}N,14.00307400443,3,0,10,\"{end}O,15.99491461957,2,0,30,\"\n"
  expect run_on(table, "194.0804 -t 3ppm")
    == refusal("t.csv: a quote hides the rows after it, on line 4")
}

test "ditto marks that spread a row over several cells are refused" with scenarios {
  table = """
    a,b,symbol,mass,valence,min,max,c,d
    x,x,N,14,3,0,10,",x
    ",",O,16,2,0,30,x,"
    """
  expect run_on("{table}\n", "30 -t 0Da")
    == refusal("t.csv: a quote hides the rows after it, on line 2")
}

test "a row may have two notes of two lines each" with scenarios {
  table = """
    Symbol,Mass,Valence,Min,Max,Source,Note
    C,12,4,1,2,"Wang, Audi,
    AME","exact, by
    definition, always"
    O,15.99491461957,2,0,2,NIST,
    """
  expect_report("{table}\n", "27.9949 -t 5ppm", 0, """
    Mass 27.9949 Da, within 5 ppm: 0 formulas kept, 1 rejected.

    Rejected       Mass  Error/ppm  Why
    CO        27.994915      -0.52  partners: one atom has valence 4 and the rest add up to 2
    """)
}

// Each run mends the fault that the one before it was refused for.
test "of several faults, the first that's checked is named" with scenarios {
  rows = "C,12,4,1,2,n/a,0\nO,16,2,0,2,0.5,0.25"
  table = table_of("{rows}\nC,13,4,0,2,0,0")
  options = "-t 3ppm --isotopes 100,2"
  expect run_on(table, "109.064 137.0589 {options} -e missing.csv --min-fragments 2")
    == too_heavy("137.0589", "109.064")
  expect run_on(table, "137.0589 109.064 {options} -e missing.csv --min-fragments 2")
    == refusal("--min-fragments is above the number of fragments (see --help)")
  expect run_on(table, "44 {options} -e missing.csv")
    == refusal("missing.csv: no such file or folder")
  expect run_on(table, "44 {options}") == refusal("t.csv: C is in the table twice, on line 4")
  expect run_on(table_of(rows), "44 {options}")
    == refusal("t.csv: plus1: must be a number with at most 6 decimal places, on line 2")
}
