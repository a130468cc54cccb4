// The command's help, and output that nobody reads.
import server/scenarios { start_command }
import ../main { run_on, with_table }
import ../samples { chnops_csv }

test "--help lists the options" with scenarios {
  result = run_on(chnops_csv, each("-h", "--help"))
  expect result.exit_code == 0 and result.stderr == ""
  expect result.stdout.starts_with("usage: formulas [options] MASS [FRAGMENT...]\n")
  expect result.stdout.contains("\n  --rank-isotopes ")
  expect result.stdout.ends_with("(1000000000 by default)\n  -h, --help\n")
}

test "exits with 3, and says nothing, if the reader has gone" with scenarios {
  with_table(chnops_csv, () => {
    tool = start_command("-e t.csv 194.0804 -t 3ppm {each("", "--max-steps 3", "--help")}")
    tool.close_output()
    expect tool.wait_for_exit(1s) == 3
    expect tool.stderr() == ""
  })
}
