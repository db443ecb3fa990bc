fn cell(row: Int, column: Int, value: Text) -> Cell<Text> { Cell { row, column, value } }

fn two_by_three(cells: [Cell<Text>]) -> List<List<(Int, Text)>> {
  into_rows(2, 3, cells, (a, b) => a == b)
    .map(entries => entries.map(entry => (Int(entry.column), entry.value)))
}

test "cells are sorted into their rows, and an equal repeat counts once" {
  expect two_by_three([cell(1, 2, "c"), cell(1, 0, "b"), cell(0, 2, "a"), cell(1, 2, "c")])
    == [[(2, "a")], [(0, "b"), (2, "c")]]
}

test "a cell outside the table is reported" {
  (row, column) = each((-1, 0), (2, 0), (0, -1), (0, 3), (Int.min_value(), Int.max_value()))
  expect two_by_three([cell(0, 0, "a"), cell(row, column, "b")]) fails :outside(at)
    and at == Position { row, column }
}

test "of several cells outside the table, the first in the list is reported" {
  cells = [cell(0, 0, "a"), cell(5, 5, "a"), cell(2, 0, "a")]
  expect two_by_three(cells) fails :outside(Position { row: 5, column: 5 })
  expect two_by_three(cells.reversed()) fails :outside(Position { row: 2, column: 0 })
}

test "bad dimensions are reported before a cell that's outside the table" {
  expect into_rows(-1, 3, [cell(0, 9, "a")], (a, b) => a == b) fails :bad_dimensions
}

test "the conflict that's reported is the first in reading order" {
  cells = [cell(1, 0, "a"), cell(0, 2, "a"), cell(1, 0, "b"), cell(0, 2, "a"), cell(0, 2, "b")]
  expect two_by_three(cells) fails :conflict(Position { row: 0, column: 2 })
  expect two_by_three(cells.reversed()) fails :conflict(Position { row: 0, column: 2 })
}

test "a cell outside the table is reported before a conflict" {
  expect two_by_three([cell(0, 0, "a"), cell(0, 0, "b"), cell(2, 0, "a")]) fails :outside(_)
}

test "the user's test decides what conflicts" {
  cells = [cell(0, 0, "a"), cell(0, 0, "A")]
  expect into_rows(1, 1, cells, (a, b) => a.equals_no_case_ascii(b))
    == [[Entry { column: 0, value: "a" }]]
}

test "dimensions that no table can have are refused" {
  (rows, columns) = each((-1, 1), (1, -1), ((1 << 31) + 1, 1), (1, (1 << 56) + 1))
  expect into_rows<Int>(rows, columns, [], (a, b) => a == b) fails :bad_dimensions
}

expect "{PackError.conflict(Position { row: 4, column: 7 })}"
  == "the cell at row 4, column 7 has conflicting values"
