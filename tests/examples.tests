// Small tables whose packing was worked out by hand, and values that are awkward to compare.

import json
import sparsetable { Cell, Position, Table, pack }

// Packs a table that has a character for each cell, where "." is the blank.
fn pack_picture(lines: [Str]) -> Table<Text> {
  var cells = List<Cell<Text>>()
  for row, line in lines {
    for column, byte in line.bytes {
      if byte != '.' { cells.push(Cell { row, column, value: "{Char(byte)}" }) }
    }
  }

  pack(lines.size, lines[0].size, cells, ".", (a, b) => a == b)
}

test "the fullest row goes first, and the others fill its gaps" {
  expect pack_picture(["......a.", ".b.c..d.", "xxxxxxxx", "ee.eefee"]) == Table {
    columns: 8,
    defaults: [".", ".", "x", "e"],
    offsets: [-3, -1, 0, -1],
    owners: [1, 3, 1, 0, 3, 1],
    values: ["b", ".", "c", "a", "f", "d"],
  }
}

test "a slot that no row uses holds the blank" {
  packed = pack_picture(["a.b.."])
  expect packed.owners == [0, sparsetable.no_owner, 0] and packed.values == ["a", ".", "b"]
}

test "a table with no listed cells has no slots" {
  (rows, columns) = each((0, 0), (0, 3), (3, 0), (3, 3))
  packed = pack(rows, columns, [], 7, (a, b) => a == b)
  expect packed.rows() == rows and packed.columns == columns and packed.values.is_empty()
  expect packed.get(2, 2) == if rows > 0 and columns > 0 { some(7) } else { none }
}

test "the blank columns at either end of a row cost nothing" {
  last = (1 << 56) - 1
  cells = [Cell { row: 0, column: last, value: 1 }, Cell { row: 1, column: 0, value: 2 }]
  packed = pack(2, last + 1, cells, 0, (a, b) => a == b)
  expect packed.values == [1, 2]
  expect packed.get(0, last) == 1 and packed.get(0, 0) == 0 and packed.get(1, last) == 0
}

test "a bad table is reported, and not packed" {
  cells = [Cell { row: 1, column: 0, value: 1 }, Cell { row: 1, column: 0, value: 0 }]
  expect pack(2, 1, cells, 0, (a, b) => a == b) fails :conflict(Position { row: 1, column: 0 })
  expect pack(1, 1, cells, 0, (a, b) => a == b) fails :outside(Position { row: 1, column: 0 })
  expect pack(-1, 1, cells, 0, (a, b) => a == b) fails :bad_dimensions
}

test "values that the test calls equal share a default" {
  var cells = List<Cell<Text>>()
  for column, value in ["stop", "Go", "GO", "go"] { cells.push(Cell { row: 0, column, value }) }
  packed = pack(1, 4, cells, "", (a, b) => a.equals_no_case_ascii(b))
  expect packed.defaults == ["Go"] and packed.values == ["stop"]
}

test "floats come back exactly if they're compared by their bits" {
  floats = [0.0, -0.0, 0.0 / 0.0, 0.0, 0.0 / 0.0, 0.0 / 0.0]
  cells = List.filled_by(6, column => Cell { row: 0, column, value: floats[column] })
  packed = pack(1, 6, cells, 0.0, (a, b) => a.bits() == b.bits())
  for column, float in floats { expect packed.get(0, column)?.bits() == float.bits() }
}

test "a NaN comes back even though == doesn't call it equal to itself" {
  nan = 0.0 / 0.0
  cells = [Cell { row: 0, column: 0, value: 1.0 }, Cell { row: 0, column: 1, value: nan }]
  packed = pack(1, 3, cells, nan, (a, b) => a == b)
  expect packed.get(0, 0) == 1.0 and packed.get(0, each(1, 2))?.is_nan() == true
}

test "a cell that holds none isn't mistaken for one outside the table" {
  packed = pack<Int?>(1, 2, [Cell { row: 0, column: 0, value: 5 }], none, (a, b) => a == b)
  expect packed.get(0, 0) is some(some(5))
  expect packed.get(0, 1) is some(none)
  expect packed.get(0, 2) is none
}

const embedded: Table<Text> = pack_picture(["a..", "bb."])

test "a table can be packed as the program is built, and saved by a user" {
  expect embedded.get(0, 0) == "a" and embedded.get(1, 1) == "b" and embedded.get(1, 2) == "."
  expect json.decode<Table<Text>>(json.encode(embedded)) == embedded
}
