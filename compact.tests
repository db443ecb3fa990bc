import ./packed { Table, no_owner }

// Four rows, of which the first and third share their entries, and the last has none:
//
//     . a . b
//     c x x x
//     y a y b
//     . . . .
fn sample() -> CompactTable<Text> {
  CompactTable {
    columns: 4,
    defaults: [".", "x", "y", "."],
    offsets: [-1, 1, -1, 0],
    row_sets: [0, 1, 0, 3],
    slot_sets: [0, 1, 0, no_owner],
    values: ["a", "c", "b", "unused"],
  }
}

test "a cell is in its slot if that's in its row's set, and is otherwise the row's default" {
  compact = sample()
  expect compact.rows() == 4
  for row, line in [".a.b", "cxxx", "yayb", "...."] {
    for column in 0..4 { expect compact.get(row, column) == line[column..column + 1] }
  }
}

test "there's nothing outside a compact table" {
  expect sample().get(each(Int.min_value(), -1, 4, 1 << 32, Int.max_value()), 1) is none
  expect sample().get(1, each(Int.min_value(), -1, 4, Int.max_value())) is none
}

test "a compact table's JSON is just the arrays, and reads back, as its bytes do" {
  saved = `{"columns":4,"defaults":[".","x","y","."],"offsets":[-1,1,-1,0],"row_sets":[0,1,0,3],`
    + `"slot_sets":[0,1,0,-1],"values":["a","c","b","unused"]}`

  expect json.encode(sample()) == saved
  expect json.try_decode<CompactTable<Text>>(saved) == sample()
  expect bytes.try_decode<CompactTable<Text>>(bytes.encode(sample())) == sample()
}

test "saved arrays that would crash a compact lookup are refused" {
  sound = `{"columns":2,"defaults":[7],"offsets":[0],"row_sets":[0],"slot_sets":[0],"values":[8]}`
  expect json.try_decode<CompactTable<Int>>(sound) is not none

  (part, damaged) = each(
    (`"offsets":[0]`, `"offsets":[]`),
    (`"offsets":[0]`, `"offsets":[9223372036854775807]`),
    (`"row_sets":[0]`, `"row_sets":[]`),
    (`"values":[8]`, `"values":[]`),
    (`"columns":2`, `"columns":-1`),
  )

  expect json.try_decode<CompactTable<Int>>(sound.replace(part, damaged)) is none
}

test "a compact table's file is refused if it's cut short" {
  text = json.encode(sample())
  for size in 0..text.size {
    expect json.try_decode<CompactTable<Text>>(text[..size]) is none
  }

  saved = bytes.encode(sample())
  for size in 0..saved.size {
    expect bytes.try_decode<CompactTable<Text>>(saved[..size]) is none
  }
}

test "neither kind of saved table loads as the other" {
  expect json.try_decode<Table<Text>>(json.encode(sample())) is none
  expect bytes.try_decode<Table<Text>>(bytes.encode(sample())) is none

  ordinary = Table<Int> { columns: 2, defaults: [7], offsets: [0], owners: [0], values: [8] }
  expect json.try_decode<CompactTable<Int>>(json.encode(ordinary)) is none
  expect bytes.try_decode<CompactTable<Int>>(bytes.encode(ordinary)) is none
}

test "a compact lookup doesn't search the arrays" {
  // A search of the slots, the rows or the columns for each lookup would take 10^11 steps.
  size = 1_000_000
  diagonal = CompactTable {
    columns: size,
    defaults: List.filled(size, -1),
    offsets: List<Offset>.filled(size, 0),
    row_sets: List.filled_by(size, row => i32(row)),
    slot_sets: List.filled_by(size, row => i32(row)),
    values: List.filled_by(size, row => row),
  }

  for row in 0..size {
    expect diagonal.get(row, row) == row and diagonal.get(row, (row + 1) % size) == -1
  }
}
