test "families are tallied by size, smallest first" {
  tally = Tally.of([2, 0, 5, 2]) else panic("there are families")
  expect tally.families == 4
  expect tally.rows.map(row => (row.heirs, row.families)) == [(0, 1), (2, 2), (5, 1)]
  expect Tally.of([]) is none
}
