// Compact tables whose packing was worked out by hand. actions.tests says how they're written.

import bytes
import codec
import json
import sparsetable { Cell, CompactTable, Position, no_owner, pack, pack_compact }
import ./actions { lines_of, pack_actions, pack_ignoring_case, pack_lines, slots_of }
import ./common { cells_in }

test "reductions spread into the unlisted cells, and shifts don't" {
  compact = pack_lines(["s1 r1 . r1 .", ". . r2 . .", ". s2 . s2 .", ". . . . ."])
  expect lines_of(compact) == ["s1 r1 r1 r1 r1", "r2 r2 r2 r2 r2", "e s2 e s2 e", "e e e e e"]
  expect slots_of(compact) == "s2 s1 s2"
  expect compact.get(4, 0) is none and compact.get(-1, 0) is none and compact.get(0, 5) is none
}

test "a listed blank is kept, and the blank wins a tie" {
  (listed, found, slots) = each(
    ("r1 . r1 . s1", "r1 r1 r1 r1 s1", "s1"),
    ("r1 e r1 . s1", "r1 e r1 r1 s1", "e _ _ s1"),
    ("r1 e . . .", "r1 e e e e", "r1"),
  )

  compact = pack_lines([listed])
  expect lines_of(compact) == [found] and slots_of(compact) == slots
}

test "the leftmost value wins any other tie" {
  (listed, default, found, slots) = each(
    ("r2 r1 r1 r2 .", "r2", "r2 r1 r1 r2 r2", "r1 r1"),
    ("s1 s1 s1 r1 . .", "s1", "s1 s1 s1 r1 e e", "r1 e e"),
    ("r1 s1 s1 s1 . .", "r1", "r1 s1 s1 s1 r1 r1", "s1 s1 s1"),
  )

  compact = pack_lines([listed])
  expect compact.defaults == [default]
    and lines_of(compact) == [found]
    and slots_of(compact) == slots
}

test "rows with the same entries share their slots, even if their defaults differ" {
  cells = cells_in(["s1 . s2 r1", "s1 r2 s2 .", "s1 . s2 .", "s1 . s3 .", ". s1 . s2"])
  found: List<Text> = ["s1 r1 s2 r1", "s1 r2 s2 r2", "s1 e s2 e", "s1 e s3 e", "e s1 e s2"]
  compact = pack_actions(5, 4, cells)
  expect lines_of(compact) == found
  expect compact.row_sets == [0, 0, 0, 3, 4] and slots_of(compact) == "s1 s1 s2 s3 s1 _ s2"
  expect pack(5, 4, cells, "e", (a, b) => a == b).values.size == 14
  expect pack_actions(5, 4, cells.reversed()) == compact

  expect lines_of(json.decode<CompactTable<Text>>(json.encode(compact))) == found
  expect bytes.try_decode<CompactTable<Text>>(bytes.encode(compact)) == compact
}

test "if nothing may spread, sharing is the only saving" {
  cells = cells_in(["s1 . r1 .", "s1 . r1 .", ". r2 r2 r2"])
  compact = pack_compact(3, 4, cells, "e", (a, b) => a == b, _ => false)
  expect lines_of(compact) == ["s1 e r1 e", "s1 e r1 e", "e r2 r2 r2"]
  expect slots_of(compact) == "s1 e r1"
  expect pack(3, 4, cells, "e", (a, b) => a == b).values.size == 5
}

test "the topmost of the rows that share supplies the values" {
  compact = pack_ignoring_case([". s1 . .", ". S1 . r1"])
  expect slots_of(compact) == "s1" and lines_of(compact) == ["e s1 e e", "r1 s1 r1 r1"]
}

test "a value that's equal to the blank counts as a listed blank" {
  compact = pack_ignoring_case(["r1 E . .", "r1 R1 E .", "s1 s1 s1 E"])
  expect lines_of(compact) == ["r1 e e e", "r1 r1 E r1", "s1 s1 s1 e"]
}

test "faults are reported as they are for an ordinary table" {
  both = cells_in([". r1 ."]) + cells_in([". e ."])
  expect pack_actions(2, 3, both) fails :conflict(Position { row: 0, column: 1 })
  expect pack_actions(2, 3, cells_in([".", ".", "r1"])) fails :outside(Position {
    row: 2,
    column: 0,
  })

  expect pack_actions(each(-1, (1 << 31) + 1), 3, []) fails :bad_dimensions
}

// Returns the text of the failure, or none if the table is packed.
fn failure_text(rows: Int, columns: Int, cells: [Cell<Text>], is_compact: Bool) -> Text? {
  if is_compact {
    _ = pack_actions(rows, columns, cells) catch fault { return "{fault}" }
  } else {
    _ = pack(rows, columns, cells, "e", (a, b) => a == b) catch fault { return "{fault}" }
  }

  none
}

test "a failure's text says what's wrong, for both ways to pack" {
  is_compact = each(false, true)
  expect failure_text(-1, 3, [], is_compact)
    == "a table must have from 0 to 2^31 rows, and from 0 to 2^56 columns"
  expect failure_text(2, 3, cells_in([".", ".", "s1"]), is_compact)
    == "the cell at row 2, column 0 is outside the table"
}

test "a compact table's bytes are those that an earlier version saved, and still load" {
  hex = "8626221e3da0417c78b87f8f9062427231416542000042000061427331410003"
  saved = codec.from_hex(hex) else panic("that isn't hex")
  expect bytes.encode(pack_lines(["s1 r1 .", "s1 . ."])) == saved

  loaded = bytes.try_decode<CompactTable<Text>>(saved) else panic("the bytes were refused")
  expect lines_of(loaded) == ["s1 r1 r1", "s1 e e"]
  expect loaded.row_sets == [0, 0] and slots_of(loaded) == "s1"
}

test "a compact table with no cells has no slots" {
  (rows, columns) = each((0, 0), (0, 3), (3, 0), (3, 3))
  compact = pack_actions(rows, columns, [])
  expect compact.rows() == rows and compact.columns == columns and compact.values.is_empty()
}

test "a value spreads across the widest row at no cost" {
  last = (1 << 56) - 1
  var cells = cells_in([". r1"])
  cells.push(Cell { row: 0, column: last, value: "s1" })
  compact = pack_actions(1, last + 1, cells)
  expect slots_of(compact) == "s1" and compact.get(0, last) == "s1" and compact.get(0, 0) == "r1"
}

test "a parser's table of 210,000 cells takes 1,000 slots" {
  var cells = List<Cell<Text>>()
  for row in 0..7_000 {
    for column in 0..200 by 10 { cells.push(Cell { row, column, value: "s{row % 50}" }) }
    for column in 540..550 { cells.push(Cell { row, column, value: "r{row}" }) }
  }

  compact = pack_actions(7_000, 550, cells)
  expect cells.size == 210_000 and compact.values.size == 1_000
  expect not compact.slot_sets.has(no_owner)
  expect compact.get(6_999, 1) == "r6999" and compact.get(6_999, 190) == "s49"
}

const embedded: CompactTable<Text> = pack_lines(["s1 r1 .", "s1 . ."])

test "a compact table can be packed as the program is built" {
  expect lines_of(embedded) == ["s1 r1 r1", "s1 e e"] and slots_of(embedded) == "s1"
}
