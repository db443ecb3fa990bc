// Compact tables whose packing was worked out by hand. Each row is written out from column 0. A dot
// is a cell that isn't listed, "e" is the blank, and the values that begin with "r" may spread.

import bytes
import json
import sparsetable { Cell, CompactTable, Position, change_cell, no_owner, pack, pack_compact }

fn cells_in(lines: [Str]) -> List<Cell<Text>> {
  var cells = List<Cell<Text>>()
  for row, line in lines {
    for column, value in line.words().list() {
      if value != "." { cells.push(Cell { row, column, value }) }
    }
  }

  cells
}

fn pack_actions(rows: Int, columns: Int, cells: [Cell<Text>]) -> CompactTable<Text> {
  pack_compact(rows, columns, cells, "e", (a, b) => a == b, value => value.starts_with("r"))
}

fn pack_lines(lines: [Str]) -> CompactTable<Text> {
  pack_actions(lines.size, lines[0].words().count(), cells_in(lines))
}

fn lines_of(packed: CompactTable<Text>) -> List<Text> {
  List.filled_by(packed.rows(), row => {
    List.filled_by(packed.columns, column => "{packed.get(row, column) else "outside"}").join(" ")
  })
}

// The values in the slots, with "_" for each that isn't used.
fn slots_of(packed: CompactTable<Text>) -> Text {
  List
    .filled_by(packed.values.size, slot => {
      if packed.slot_sets[slot] == no_owner { "_" } else { "{packed.values[slot]}" }
    })
    .join(" ")
}

test "reductions spread into the unlisted cells, and shifts don't" {
  packed = pack_lines(["s1 r1 . r1 .", ". . r2 . .", ". s2 . s2 .", ". . . . ."])
  expect lines_of(packed) == ["s1 r1 r1 r1 r1", "r2 r2 r2 r2 r2", "e s2 e s2 e", "e e e e e"]
  expect slots_of(packed) == "s2 s1 s2"
  expect packed.get(4, 0) is none and packed.get(-1, 0) is none and packed.get(0, 5) is none
}

test "a listed blank is kept, and the blank wins a tie" {
  (listed, found, slots) = each(
    ("r1 . r1 . s1", "r1 r1 r1 r1 s1", "s1"),
    ("r1 e r1 . s1", "r1 e r1 r1 s1", "e _ _ s1"),
    ("r1 e . . .", "r1 e e e e", "r1"),
  )

  packed = pack_lines([listed])
  expect lines_of(packed) == [found] and slots_of(packed) == slots
}

test "the leftmost value wins any other tie" {
  (listed, default, found, slots) = each(
    ("r2 r1 r1 r2 .", "r2", "r2 r1 r1 r2 r2", "r1 r1"),
    ("s1 s1 s1 r1 . .", "s1", "s1 s1 s1 r1 e e", "r1 e e"),
    ("r1 s1 s1 s1 . .", "r1", "r1 s1 s1 s1 r1 r1", "s1 s1 s1"),
  )

  packed = pack_lines([listed])
  expect packed.defaults == [default] and lines_of(packed) == [found] and slots_of(packed) == slots
}

test "rows with the same entries share their slots, even if their defaults differ" {
  cells = cells_in(["s1 . s2 r1", "s1 r2 s2 .", "s1 . s2 .", "s1 . s3 .", ". s1 . s2"])
  found: List<Text> = ["s1 r1 s2 r1", "s1 r2 s2 r2", "s1 e s2 e", "s1 e s3 e", "e s1 e s2"]
  packed = pack_actions(5, 4, cells)
  expect lines_of(packed) == found
  expect packed.row_sets == [0, 0, 0, 3, 4] and slots_of(packed) == "s1 s1 s2 s3 s1 _ s2"
  expect pack(5, 4, cells, "e", (a, b) => a == b).values.size == 14
  expect pack_actions(5, 4, cells.reversed()) == packed

  expect lines_of(json.decode<CompactTable<Text>>(json.encode(packed))) == found
  expect bytes.try_decode<CompactTable<Text>>(bytes.encode(packed)) == packed
}

test "if nothing may spread, sharing is the only saving" {
  cells = cells_in(["s1 . r1 .", "s1 . r1 .", ". r2 r2 r2"])
  packed = pack_compact(3, 4, cells, "e", (a, b) => a == b, _ => false)
  expect lines_of(packed) == ["s1 e r1 e", "s1 e r1 e", "e r2 r2 r2"]
  expect slots_of(packed) == "s1 e r1"
  expect pack(3, 4, cells, "e", (a, b) => a == b).values.size == 5
}

fn pack_ignoring_case(lines: [Str]) -> CompactTable<Text> {
  pack_compact(
    lines.size,
    lines[0].words().count(),
    cells_in(lines),
    "e",
    (a, b) => a.equals_no_case_ascii(b),
    value => value.lower_ascii().starts_with("r"),
  )
}

test "the topmost of the rows that share supplies the values" {
  packed = pack_ignoring_case([". s1 . .", ". S1 . r1"])
  expect slots_of(packed) == "s1" and lines_of(packed) == ["e s1 e e", "r1 s1 r1 r1"]
}

test "a value that's equal to the blank counts as a listed blank" {
  packed = pack_ignoring_case(["r1 E . .", "r1 R1 E .", "s1 s1 s1 E"])
  expect lines_of(packed) == ["r1 e e e", "r1 r1 E r1", "s1 s1 s1 e"]
}

test "faults are reported as they are for an ordinary table" {
  both = cells_in([". r1 ."]) + cells_in([". e ."])
  expect pack_actions(2, 3, both) fails :conflict(Position { row: 0, column: 1 })
  expect pack_actions(2, 3, cells_in([".", ".", "r1"])) fails :outside(Position {
    row: 2,
    column: 0,
  })

  expect pack_actions(each(-1, (1 << 31) + 1), 3, []) fails :bad_dimensions
}

test "a compact table with no cells has no slots" {
  (rows, columns) = each((0, 0), (0, 3), (3, 0), (3, 3))
  packed = pack_actions(rows, columns, [])
  expect packed.rows() == rows and packed.columns == columns and packed.values.is_empty()
}

test "a value spreads across the widest row at no cost" {
  last = (1 << 56) - 1
  var cells = cells_in([". r1"])
  cells.push(Cell { row: 0, column: last, value: "s1" })
  packed = pack_actions(1, last + 1, cells)
  expect slots_of(packed) == "s1" and packed.get(0, last) == "s1" and packed.get(0, 0) == "r1"
}

test "a parser's table of 210,000 cells takes 1,000 slots" {
  var cells = List<Cell<Text>>()
  for row in 0..7_000 {
    for column in 0..200 by 10 { cells.push(Cell { row, column, value: "s{row % 50}" }) }
    for column in 540..550 { cells.push(Cell { row, column, value: "r{row}" }) }
  }

  packed = pack_actions(7_000, 550, cells)
  expect cells.size == 210_000 and packed.values.size == 1_000
  expect not packed.slot_sets.has(no_owner)
  expect packed.get(6_999, 1) == "r6999" and packed.get(6_999, 190) == "s49"
}

const embedded: CompactTable<Text> = pack_lines(["s1 r1 .", "s1 . ."])

test "a compact table can be packed as the program is built" {
  expect lines_of(embedded) == ["s1 r1 r1", "s1 e e"] and slots_of(embedded) == "s1"
}

fn three_states() -> CompactTable<Text> {
  pack_lines(["s1 r1 . r1 .", ". . r2 . .", ". s2 . s2 ."])
}

fn change(edit packed: CompactTable<Text>, row: Int, column: Int, value: Text) {
  change_cell(edit packed, row, column, value, "e", (a, b) => a == b)
}

fn slots_used<T: Owned>(packed: CompactTable<T>) -> Int {
  packed.slot_sets.count(set => set != no_owner)
}

test "a changed cell reads as its new value, which doesn't spread" {
  (row, column, value, found, used) = each(
    (0, 0, "s7", "s7 r1 r1 r1 r1", 3),
    (2, 4, "r5", "e s2 e s2 r5", 4),
    (0, 3, "e", "s1 r1 r1 e r1", 4),
    (2, 3, "e", "e s2 e e e", 2),
  )

  var packed = three_states()
  var lines: List<Text> = ["s1 r1 r1 r1 r1", "r2 r2 r2 r2 r2", "e s2 e s2 e"]
  expect lines_of(packed) == lines and slots_used(packed) == 3

  change(edit packed, row, column, value)
  lines[row] = found
  expect lines_of(packed) == lines and slots_used(packed) == used
}

test "a cell that's changed back to its row's default gives up its slot" {
  var packed = three_states()
  change(edit packed, 0, 3, "e")
  change(edit packed, 0, 3, "r1")
  expect lines_of(packed) == lines_of(three_states()) and slots_used(packed) == 3
}

test "a change to an equal value leaves the arrays as they were" {
  var packed = three_states()
  change(edit packed, 0, 2, "r1")
  expect packed == three_states()
  change_cell(edit packed, 0, 0, "S1", "e", (a, b) => a.equals_no_case_ascii(b))
  expect packed == three_states()
}

test "a change outside the table is reported, and leaves the arrays as they were" {
  (row, column) = each((3, 0), (-1, 0), (0, 5), (0, -1), (Int.min_value(), Int.max_value()))
  var packed = three_states()
  expect change(edit packed, row, column, "s7") fails :outside(Position { row, column })
  expect packed == three_states()
}

test "a table that was loaded can be changed, and saved again" {
  var packed = json.decode<CompactTable<Text>>(json.encode(three_states()))
  change(edit packed, 0, 0, "s7")
  change(edit packed, 2, 4, "r5")

  loaded = json.decode<CompactTable<Text>>(json.encode(packed))
  expect lines_of(loaded) == ["s7 r1 r1 r1 r1", "r2 r2 r2 r2 r2", "e s2 e s2 r5"]
  expect loaded.get(3, 0) is none and loaded.get(0, 5) is none
  expect bytes.try_decode<CompactTable<Text>>(bytes.encode(packed)) == loaded
}

test "a row keeps its default when the only cell that listed it is changed" {
  var packed = pack_lines([". . r2 . ."])
  expect packed.values.is_empty()
  change(edit packed, 0, 2, "s3")
  expect lines_of(packed) == ["r2 r2 s3 r2 r2"] and slots_of(packed) == "s3"
}

test "a change doesn't reach the rows that shared the changed row's slots" {
  row = each(0..3)
  (column, value) = each((0, "s7"), (1, "s7"), (2, "e"))
  var packed = pack_lines(["s1 . s2 .", "s1 . s2 r1", "s1 . s2 ."])
  expect slots_used(packed) == 2

  var lines = lines_of(packed), cells = lines[row].words().list()
  cells[column] = value
  changed = cells.join(" ")
  lines[row] = changed
  change(edit packed, row, column, value)
  expect lines_of(packed) == lines
}

test "a row that's changed to have another's entries shares its slots" {
  (row, value, slots) = each((0, "s3", "s1 s3"), (1, "s2", "s1 s2"))
  var packed = pack_lines(["s1 s2 . .", "s1 s3 r1 ."])
  change(edit packed, row, 1, value)
  expect packed.row_sets == [0, 0] and slots_of(packed) == slots
  expect lines_of(packed) == ["{slots} e e", "{slots} r1 r1"]
}

test "a cell of the widest row can be changed" {
  last = (1 << 56) - 1
  var packed = pack_actions(2, last + 1, cells_in([". r1", "s1"]))
  change(edit packed, 0, last, "s2")
  change(edit packed, 0, last - 1, "e")
  expect slots_of(packed) == "e s2 s1" and packed.get(0, last) == "s2" and packed.get(0, 0) == "r1"
}

test "a copy of an embedded table can be changed" {
  var packed = embedded
  change(edit packed, 1, 0, "e")
  expect lines_of(packed) == ["s1 r1 r1", "e e e"] and embedded.get(1, 0) == "s1"
}

fn change_ignoring_case(edit packed: CompactTable<Text>, row: Int, column: Int, value: Text) {
  change_cell(edit packed, row, column, value, "e", (a, b) => a.equals_no_case_ascii(b))
}

test "a change under a looser test than packing's leaves the other rows exactly as they were" {
  var packed = pack_lines(["s1 . .", "S1 . .", ". E .", ". . ."])
  change_ignoring_case(edit packed, 3, 2, "s9")
  expect lines_of(packed) == ["s1 e e", "S1 e e", "e E e", "e e s9"] and slots_used(packed) == 4
}

fn is_near(a: Int, b: Int) -> Bool { (a - b).abs() < 10 }

test "repeated changes under a tolerance don't move another row" {
  cells = [Cell { row: 0, column: 0, value: 100 }, Cell { row: 1, column: 0, value: 100 }]
  var packed = pack_compact(2, 3, cells, 0, is_near, _ => false)
  for step in 105..=200 by 5 {
    for value in [0, step] {
      change_cell(edit packed, 0, 0, value, 0, is_near)
      expect packed.get(1, 0) == 100 and packed.get(1, 1) == 0 and packed.get(1, 2) == 0
    }

    if step == 105 { expect packed.get(0, 0) == 100 and slots_used(packed) == 1 }
  }

  expect packed.get(0, 0) == 200 and slots_used(packed) == 2
}

test "a changed row takes the values of a row below that it joins, and numbers their set" {
  var packed = pack_ignoring_case(["s1 s2 . .", "S1 S3 . ."])
  change_ignoring_case(edit packed, 0, 1, "s3")
  expect lines_of(packed) == ["S1 S3 e e", "S1 S3 e e"]
  expect packed.row_sets == [0, 0] and slots_used(packed) == 2
}

test "a changed row joins the topmost of the rows that have its entries" {
  var packed = pack_lines([". . .", "SA . .", "Sa . ."])
  change_ignoring_case(edit packed, 0, 0, "sa")
  expect lines_of(packed) == ["SA e e", "SA e e", "Sa e e"] and slots_used(packed) == 2
}
