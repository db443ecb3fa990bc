// Three rows, of which the first two interleave and the last has no entries:
//
//     . a . b
//     c x x x
//     . . . .
fn sample() -> Table<Text> {
  Table {
    columns: 4,
    defaults: [".", "x", "."],
    offsets: [-1, 1, 0],
    owners: [0, 1, 0, no_owner],
    values: ["a", "c", "b", "unused"],
  }
}

test "a cell is in its slot if its row owns that, and is otherwise the row's default" {
  packed = sample()
  expect packed.rows() == 3
  for row, line in [".a.b", "cxxx", "...."] {
    for column in 0..4 { expect packed.get(row, column) == line[column..column + 1] }
  }
}

test "there's nothing outside the table" {
  expect sample().get(each(Int.min_value(), -1, 3, 1 << 32, Int.max_value()), 1) is none
  expect sample().get(1, each(Int.min_value(), -1, 4, Int.max_value())) is none
}
