// README.md's examples run as it shows them.

import server/scenarios
import ../main { run_on_file }

const example: [u8] = embed "../../examples/parish.csv"
const readme: [u8] = embed "../../README.md"

test "the example parish begins with the rows in README.md" {
  indented = example.utf8_lossy().lines()[..6].map(line => "    {line}")
  expect readme.contains("begins:\n\n{indented.join("\n")}\n\n")
}

test "the example parish gives the report in README.md" with scenarios {
  outcome = run_on_file(example)
  indented = outcome.stdout.lines().map(line => if line.is_empty() { "" } else { "    {line}" })
  expect outcome.exit_code == 0
  expect readme.contains("an invented parish:\n\n{indented.join("\n")}\n\nGeneration 1 is")
}

test "the example surname gives the section in README.md" with scenarios {
  outcome = run_on_file(example, "--surname Marsh,Marshe --generations 4")
  added = outcome.stdout.split_text("\n\n").last() else panic("there are sections")
  indented = added.lines().map(line => "    {line}")
  expect outcome.exit_code == 0
  expect readme.contains("adds a last one:\n\n{indented.join("\n")}\n\n")
}

test "the example --end gives the lines in README.md" with scenarios {
  lines = run_on_file(example, "--end 1759").stdout.lines()
  footnote = lines.first_where(line => line.starts_with("*")) else panic("a period repeats")
  expect readme.contains("set aside and listed:\n\n    {lines[1]}\n\n")
  expect readme.contains("for `*` reads:\n\n    {footnote}\n\n")
}
