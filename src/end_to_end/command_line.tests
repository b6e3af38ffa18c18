// Options that are repeated, wrong or at their limits.

import server/scenarios { CommandResult }
import ../main { parish, run_line, run_on_file }

test "the last value counts for a repeated option that takes a number" with scenarios {
  last = "-g 2 --few 1 --start 1705 --period-years 20 --survival 50 --digits 1"
  expect run_on_file(
    parish,
    "-g 3 --few 2 --start 1600 --period-years 5 --survival 99 --digits 9 {last}",
  ) == run_on_file(parish, last)
}

fn past_limit(option: Str, limit: Int) -> CommandResult {
  CommandResult {
    exit_code: 2,
    stderr: "surname-odds: {option} must be a whole number from 1 to {limit} (see --help)\n",
  }
}

test "too many generations or bearers are refused, with the limit" with scenarios {
  expect run_on_file(parish, "-g 101") == past_limit("--generations", 100)
  expect run_on_file(parish, "--few 51") == past_limit("--few", 50)
  expect run_on_file(parish, "-g 1900") == past_limit("--generations", 100)
}

test "any wrong value of --generations or --few is refused, with the limit" with scenarios {
  value = each("0", "-1", "10000000000", "99999999999999999999", "1.5", "five", "''")
  expect run_line("- --generations {value}") == past_limit("--generations", 100)
  expect run_line("- --few {value}") == past_limit("--few", 50)
}

test "100 generations and 50 bearers are allowed" with scenarios {
  expect run_on_file(parish, "-g 100").stdout.contains("\n       100  1730-1759*  ")
  expect run_on_file(parish, "--few 50").stdout.contains("  1-50 bearers  ")
}

test "a wrong command line exits with 2" with scenarios {
  arguments = each(
    "",
    "missing.csv",
    "parish.csv --heirs sons,Sons",
    "parish.csv --heirs sons,",
    "parish.csv --period-years 0",
    "parish.csv --start 17000",
    "parish.csv --end 10000",
    "parish.csv --end=-1",
    "parish.csv --end c.1790",
    "parish.csv --generations 0",
    "parish.csv --few 0",
    "parish.csv --survival 0",
    "parish.csv --survival 100",
    "parish.csv --survival 95.00001",
  )
  outcome = run_line(arguments, files: [("parish.csv", parish)])
  expect outcome.exit_code == 2 and outcome.stdout == ""
}
