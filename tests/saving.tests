// Packs tables of awkward values, saves them, and looks their cells up in what's loaded.

import bytes { Bytes }
import json { Json }
import sparsetable { Cell, Table, pack }

// Returns the table as it's loaded from JSON, and as it's loaded from bytes.
fn reloaded<T: Owned + Json + Bytes<bytes.Anywhere>>(packed: Table<T>) -> List<Table<T>> {
  [
    json.try_decode<Table<T>>(json.encode(packed)) else panic("the JSON was refused"),
    bytes.try_decode<Table<T>>(bytes.encode(packed)) else panic("the bytes were refused"),
  ]
}

// Packs two rows and a spare column. The first row has each value once. The second has the first
// value throughout, so that each is saved as a default as well as in a slot.
fn pack_two_rows<T: Owned + Copy>(values: [T], blank: T, equal: pure fn(T, T) -> Bool) -> Table<T> {
  var cells = List<Cell<T>>()
  for column, value in values {
    cells.push(Cell { row: 0, column, value })
    cells.push(Cell { row: 1, column, value: values[0] })
  }

  pack(2, values.size + 1, cells, blank, equal)
}

fn check_floats(floats: [F64], blank: F64) {
  for loaded in reloaded(pack_two_rows(floats, blank, (a, b) => a.bits() == b.bits())) {
    for column, float in floats {
      expect loaded.get(0, column)?.bits() == float.bits()
      expect loaded.get(1, column)?.bits() == floats[0].bits()
    }

    for row in 0..2 { expect loaded.get(row, floats.size)?.bits() == blank.bits() }
  }
}

const awkward_floats: List<F64> = [
  0.0,
  -0.0,
  0.0 / 0.0,
  F64.infinity(),
  -F64.infinity(),
  F64.max_value(),
  F64.from_bits(1),
  0.1 + 0.2,
]

test "-0.0, NaN and other awkward floats read back as entries, defaults and blanks" {
  first = awkward_floats[each(0..awkward_floats.size)]
  blank = awkward_floats[each(0..awkward_floats.size)]
  check_floats([first] + awkward_floats, blank)
}

test "any floats read back" (patterns: List<u64>, blank: F64) {
  check_floats(patterns.map(bits => F64.from_bits(bits)), blank)
}

test "a none reads back as a cell's value, and not as a cell outside the table" {
  values: List<Int?> = [each(none, some(0)), none, 0, Int.min_value(), Int.max_value()]
  blank: Int? = each(none, some(0), some(7))
  for loaded in reloaded(pack_two_rows(values, blank, (a, b) => a == b)) {
    for column, value in values {
      expect loaded.get(0, column) is some(found) and found == value
      expect loaded.get(1, column) is some(found) and found == values[0]
    }

    expect loaded.get(1, values.size) is some(found) and found == blank
    expect loaded.get(1, values.size + 1) is none
  }
}

test "offsets that a float would round read back exactly" {
  column = each(1 << 31, (1 << 32) + 1, (1 << 53) + 1, (1 << 56) - 1)
  cells = [Cell { row: 0, column, value: 1 }, Cell { row: 1, column: 0, value: 2 }]
  for loaded in reloaded(pack(2, 1 << 56, cells, 0, (a, b) => a == b)) {
    expect loaded.columns == 1 << 56 and loaded.offsets == [-column, 1]
    expect loaded.get(0, column) == 1 and loaded.get(0, column - 1) == 0
    expect loaded.get(1, 0) == 2 and loaded.get(1, column) == 0
  }
}

test "offsets load up to their limits, and no further" {
  saved = `{"columns":72057594037927936,"defaults":[7],"offsets":[N],"owners":[0],"values":[8]}`
  sign = each(-1, 1)
  loaded = json.decode<Table<Int>>(saved.replace("N", "{sign * (1 << 56)}"))
  expect loaded.get(0, 0) == 7 and loaded.get(0, (1 << 56) - 1) == 7
  expect json.try_decode<Table<Int>>(saved.replace("N", "{sign * ((1 << 56) + 1)}")) is none
}

test "a file that's cut short is refused" {
  packed = pack_two_rows([1, 2, 300], 0, (a, b) => a == b)
  text = json.encode(packed)
  for size in 0..text.size { expect json.try_decode<Table<Int>>(text[..size]) is none }

  saved = bytes.encode(packed)
  for size in 0..saved.size { expect bytes.try_decode<Table<Int>>(saved[..size]) is none }
}
