// Changes whose results were worked out by hand. actions.tests says how the tables are written.

import bytes
import json
import sparsetable { Cell, CompactTable, Position, change_cell, pack_compact }
import ./actions { lines_of, pack_actions, pack_ignoring_case, pack_lines, slots_of }
import ./common { cells_in, slots_used }

fn three_states() -> CompactTable<Text> {
  pack_lines(["s1 r1 . r1 .", ". . r2 . .", ". s2 . s2 ."])
}

fn change(edit compact: CompactTable<Text>, row: Int, column: Int, value: Text) {
  change_cell(edit compact, row, column, value, "e", (a, b) => a == b)
}

fn change_ignoring_case(edit compact: CompactTable<Text>, row: Int, column: Int, value: Text) {
  change_cell(edit compact, row, column, value, "e", (a, b) => a.equals_no_case_ascii(b))
}

// What the changed row reads as.

test "a changed cell reads as its new value, which doesn't spread" {
  (row, column, value, found, used) = each(
    (0, 0, "s7", "s7 r1 r1 r1 r1", 3),
    (2, 4, "r5", "e s2 e s2 r5", 4),
    (0, 3, "e", "s1 r1 r1 e r1", 4),
    (2, 3, "e", "e s2 e e e", 2),
  )

  var compact = three_states()
  var lines: List<Text> = ["s1 r1 r1 r1 r1", "r2 r2 r2 r2 r2", "e s2 e s2 e"]
  expect lines_of(compact) == lines and slots_used(compact) == 3

  change(edit compact, row, column, value)
  lines[row] = found
  expect lines_of(compact) == lines and slots_used(compact) == used
}

test "a cell that's changed back to its row's default gives up its slot" {
  var compact = three_states()
  change(edit compact, 0, 3, "e")
  change(edit compact, 0, 3, "r1")
  expect lines_of(compact) == lines_of(three_states()) and slots_used(compact) == 3
}

test "a row keeps its default when the only cell that listed it is changed" {
  var compact = pack_lines([". . r2 . ."])
  expect compact.values.is_empty()
  change(edit compact, 0, 2, "s3")
  expect lines_of(compact) == ["r2 r2 s3 r2 r2"] and slots_of(compact) == "s3"
}

test "a new value that's equal to the blank is stored as it's given" {
  var compact = pack_lines(["s1 r1 r1 . ."])
  change_ignoring_case(edit compact, 0, 3, "E")
  expect lines_of(compact) == ["s1 r1 r1 E r1"]
  expect slots_of(compact) == "s1 _ _ E" and compact.values == ["s1", "e", "e", "E"]
}

test "a cell of the widest row can be changed" {
  last = (1 << 56) - 1
  var compact = pack_actions(2, last + 1, cells_in([". r1", "s1"]))
  change(edit compact, 0, last, "s2")
  change(edit compact, 0, last - 1, "e")
  expect slots_of(compact) == "e s2 s1"
    and compact.get(0, last) == "s2"
    and compact.get(0, 0) == "r1"
}

// Changes that leave the arrays alone.

test "a change to an equal value leaves the arrays as they were" {
  var compact = three_states()
  change(edit compact, 0, 2, "r1")
  expect compact == three_states()
  change_cell(edit compact, 0, 0, "S1", "e", (a, b) => a.equals_no_case_ascii(b))
  expect compact == three_states()
}

test "a change outside the table is reported, and leaves the arrays as they were" {
  (row, column) = each((3, 0), (-1, 0), (0, 5), (0, -1), (Int.min_value(), Int.max_value()))
  var compact = three_states()
  expect change(edit compact, row, column, "s7") fails :outside(Position { row, column })
  expect compact == three_states()
}

// The other rows.

test "a change doesn't reach the rows that shared the changed row's slots" {
  row = each(0..3)
  (column, value) = each((0, "s7"), (1, "s7"), (2, "e"))
  var compact = pack_lines(["s1 . s2 .", "s1 . s2 r1", "s1 . s2 ."])
  expect slots_used(compact) == 2

  var lines = lines_of(compact), cells = lines[row].words().list()
  cells[column] = value
  changed = cells.join(" ")
  lines[row] = changed
  change(edit compact, row, column, value)
  expect lines_of(compact) == lines
}

test "a change under a looser test than packing's leaves the other rows exactly as they were" {
  var compact = pack_lines(["s1 . .", "S1 . .", ". E .", ". . ."])
  change_ignoring_case(edit compact, 3, 2, "s9")
  expect lines_of(compact) == ["s1 e e", "S1 e e", "e E e", "e e s9"] and slots_used(compact) == 4
}

fn is_near(a: Int, b: Int) -> Bool { (a - b).abs() < 10 }

test "repeated changes under a tolerance don't move another row" {
  cells = [Cell { row: 0, column: 0, value: 100 }, Cell { row: 1, column: 0, value: 100 }]
  var compact = pack_compact(2, 3, cells, 0, is_near, _ => false)
  for step in 105..=200 by 5 {
    for value in [0, step] {
      change_cell(edit compact, 0, 0, value, 0, is_near)
      expect compact.get(1, 0) == 100 and compact.get(1, 1) == 0 and compact.get(1, 2) == 0
    }

    if step == 105 { expect compact.get(0, 0) == 100 and slots_used(compact) == 1 }
  }

  expect compact.get(0, 0) == 200 and slots_used(compact) == 2
}

// Joining another row.

test "a row that's changed to have another's entries shares its slots" {
  (row, value, slots) = each((0, "s3", "s1 s3"), (1, "s2", "s1 s2"))
  var compact = pack_lines(["s1 s2 . .", "s1 s3 r1 ."])
  change(edit compact, row, 1, value)
  expect compact.row_sets == [0, 0] and slots_of(compact) == slots
  expect lines_of(compact) == ["{slots} e e", "{slots} r1 r1"]
}

test "a changed row takes the values of a row below that it joins, and numbers their set" {
  var compact = pack_ignoring_case(["s1 s2 . .", "S1 S3 . ."])
  change_ignoring_case(edit compact, 0, 1, "s3")
  expect lines_of(compact) == ["S1 S3 e e", "S1 S3 e e"]
  expect compact.row_sets == [0, 0] and slots_used(compact) == 2
}

test "a changed row joins the topmost of the rows that have its entries" {
  var compact = pack_lines([". . .", "SA . .", "Sa . ."])
  change_ignoring_case(edit compact, 0, 0, "sa")
  expect lines_of(compact) == ["SA e e", "SA e e", "Sa e e"] and slots_used(compact) == 2
}

test "the topmost row can leave its set, and a change back gives the first arrays" {
  first = pack_lines(["s1 . s2 . .", "s1 . s2 . .", "s1 . s2 . ."])
  var compact = copy first
  change(edit compact, 0, 0, "s7")
  expect compact.row_sets == [0, 1, 1] and compact.offsets == [0, 1, 1]
  expect slots_of(compact) == "s7 s1 s2 s2"

  change(edit compact, 0, 0, "s1")
  expect compact == first and compact.row_sets == [0, 0, 0] and slots_of(compact) == "s1 _ s2"
}

test "a row that loses its last entry joins the rows that have none" {
  var compact = pack_lines([". . .", "s1 . .", ". r1 ."])
  change(edit compact, 1, 0, "e")
  expect lines_of(compact) == ["e e e", "e e e", "r1 r1 r1"]
  expect compact.row_sets == [0, 0, 0]
    and compact.offsets == [0, 0, 0]
    and compact.values.is_empty()
}

test "a cell that has a slot counts as an entry, even if the test calls it the row's default" {
  var compact = pack_lines([". E . .", "s1 . . ."])
  change_ignoring_case(edit compact, 0, 0, "s1")
  expect lines_of(compact) == ["s1 E e e", "s1 e e e"]
  expect compact.row_sets == [0, 1] and slots_of(compact) == "s1 E s1"
}

// Tables that weren't just packed.

test "a table that was loaded can be changed, and saved again" {
  var compact = json.decode<CompactTable<Text>>(json.encode(three_states()))
  change(edit compact, 0, 0, "s7")
  change(edit compact, 2, 4, "r5")

  loaded = json.decode<CompactTable<Text>>(json.encode(compact))
  expect lines_of(loaded) == ["s7 r1 r1 r1 r1", "r2 r2 r2 r2 r2", "e s2 e s2 r5"]
  expect loaded.get(3, 0) is none and loaded.get(0, 5) is none
  expect bytes.try_decode<CompactTable<Text>>(bytes.encode(compact)) == loaded
}

const embedded: CompactTable<Text> = pack_lines(["s1 r1 .", "s1 . ."])

test "a copy of an embedded table can be changed" {
  var compact = embedded
  change(edit compact, 1, 0, "e")
  expect lines_of(compact) == ["s1 r1 r1", "e e e"] and embedded.get(1, 0) == "s1"
}

test "if a set is used at several offsets, a change gives each its own slots" {
  var compact = CompactTable<Text> {
    columns: 2,
    defaults: ["e", "e", "e"],
    offsets: [0, 1, 2],
    row_sets: [0, 0, 0],
    slot_sets: [0, 0, 0, 0],
    values: ["a", "b", "c", "d"],
  }

  change(edit compact, 0, 0, "x")
  expect lines_of(compact) == ["x b", "b c", "c d"]
  expect compact.row_sets == [0, 1, 2] and slots_of(compact) == "x b b c c d"
}
