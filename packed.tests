import codec

// Three rows, of which the first two interleave and the last has no entries:
//
//     . a . b
//     c x x x
//     . . . .
fn sample() -> Table<Text> {
  Table {
    columns: 4,
    defaults: [".", "x", "."],
    offsets: [-1, 1, 0],
    owners: [0, 1, 0, no_owner],
    values: ["a", "c", "b", "unused"],
  }
}

test "a cell is in its slot if its row owns that, and is otherwise the row's default" {
  packed = sample()
  expect packed.rows() == 3
  for row, line in [".a.b", "cxxx", "...."] {
    for column in 0..4 { expect packed.get(row, column) == line[column..column + 1] }
  }
}

test "there's nothing outside the table" {
  expect sample().get(each(Int.min_value(), -1, 3, 1 << 32, Int.max_value()), 1) is none
  expect sample().get(1, each(Int.min_value(), -1, 4, Int.max_value())) is none
}

test "a table reads back from JSON and from bytes" (saved: Table<Text>) {
  expect json.try_decode<Table<Text>>(json.encode(saved)) == saved
  expect bytes.try_decode<Table<Text>>(bytes.encode(saved)) == saved
}

test "its JSON is just the arrays" {
  expect json.encode(sample())
    == `{"columns":4,"defaults":[".","x","."],"offsets":[-1,1,0],"owners":[0,1,0,-1],`
      + `"values":["a","c","b","unused"]}`
}

test "bytes that an earlier version saved still load, and are still what's written" {
  hex = "8526221e3d78527c788f9063412e4178412eec03ff0100ec04000100ff6441614163416246756e7573656404"
  saved = codec.from_hex(hex) else panic("that isn't hex")
  expect bytes.try_decode<Table<Text>>(saved) == sample() and bytes.encode(sample()) == saved
}

test "saved arrays that would crash a lookup are refused" {
  sound = `{"columns":2,"defaults":[7],"offsets":[0],"owners":[0],"values":[8]}`
  expect json.try_decode<Table<Int>>(sound) is not none

  (part, damaged) = each(
    (`"offsets":[0]`, `"offsets":[]`),
    (`"offsets":[0]`, `"offsets":[9223372036854775807]`),
    (`"values":[8]`, `"values":[]`),
    (`"columns":2`, `"columns":-1`),
  )

  expect json.try_decode<Table<Int>>(sound.replace(part, damaged)) is none
}

test "a lookup doesn't search the arrays" {
  // A search of the slots, the rows or the columns for each lookup would take 10^11 steps.
  size = 1_000_000
  diagonal = Table {
    columns: size,
    defaults: List.filled(size, -1),
    offsets: List<Offset>.filled(size, 0),
    owners: List.filled_by(size, row => i32(row)),
    values: List.filled_by(size, row => row),
  }

  for row in 0..size {
    expect diagonal.get(row, row) == row and diagonal.get(row, (row + 1) % size) == -1
  }
}
