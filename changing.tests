import ./packed { no_owner }

// Writes each row as its default, and then the column and value of each entry.
fn unpacked(compact: CompactTable<Text>, apart: Size = 0) -> List<Text> {
  rows_of(compact, tops_of(compact, apart)).map(row => {
    "{row.default}:" + row.entries.map(entry => " {entry.column}{entry.value}").join("")
  })
}

test "of the rows that share a set, the topmost gets its entries, and so does one that's set apart" {
  compact = CompactTable<Text> {
    columns: 4,
    defaults: [".", "x", "y", "."],
    offsets: [-1, 1, -1, 0],
    row_sets: [0, 1, 0, 3],
    slot_sets: [0, 1, 0, no_owner],
    values: ["a", "c", "b", "unused"],
  }

  expect tops_of(compact, 1) == [0, 1, 0, 3]
  expect unpacked(compact, 1) == [".: 1a 3b", "x: 0c", "y:", ".:"]

  apart = each(0, 2)
  expect tops_of(compact, apart) == [0, 1, 2, 3]
  expect unpacked(compact, apart) == [".: 1a 3b", "x: 0c", "y: 1a 3b", ".:"]
}

test "a row only gets the slots that its columns reach, whatever its set is called" {
  set: i32 = each(0, 7, no_owner, i32.min_value())
  compact = CompactTable<Text> {
    columns: 2,
    defaults: [".", ".", ".", ".", "."],
    offsets: [-1, 1, 3, 1 << 56, -(1 << 56)],
    row_sets: List.filled(5, set),
    slot_sets: List.filled(4, set),
    values: ["a", "b", "c", "d"],
  }

  expect unpacked(compact) == [".: 1a", ".: 0b 1c", ".: 0d", ".:", ".:"]
}

test "a slot that holds a row's default is kept" {
  compact = CompactTable<Text> {
    columns: 2,
    defaults: ["a", "b"],
    offsets: [0, 0],
    row_sets: [0, 0],
    slot_sets: [0, 0],
    values: ["a", "b"],
  }

  expect unpacked(compact) == ["a: 0a 1b", "b: 0a 1b"]
}

test "unpacking doesn't search the columns or the slots for each row" {
  // Either would take 4 * 10^10 steps.
  size = 200_000
  has_one_set = each(false, true)
  sets = List.filled_by(size, row => i32(if has_one_set { 0 } else { row }))
  compact = CompactTable {
    columns: if has_one_set { 1 } else { size },
    defaults: List.filled(size, -1),
    offsets: List<Offset>.filled_by(size, row => if has_one_set { row } else { 0 }),
    row_sets: sets,
    slot_sets: sets,
    values: List.filled_by(size, row => row),
  }

  for at, row in rows_of(compact, tops_of(compact, 0)) {
    expect row.entries == [Entry { column: if has_one_set { 0 } else { at }, value: at }]
  }
}
