// A generic function is proved for the types and equality tests that it's given. This file gives it
// some, and is only here for those proofs. Each caller is named for the function and then the type.
// One that ends in `any_test` has the claims proved for every test, including `==`.

import bytes
import json
import ./proofs/order  // Its lemmas are proved for Ints, under every test.
import ./sparsetable { Cell, CompactTable, Table, change_cell, pack, pack_compact }

// `pack`

pub fn pack_ints_any_test(
  rows: Int,
  columns: Int,
  cells: [Cell<Int>],
  blank: Int,
  equal: pure fn(Int, Int) -> Bool,
) -> Table<Int> {
  pack(rows, columns, cells, blank, equal)
}

pub fn pack_texts(rows: Int, columns: Int, cells: [Cell<Text>], blank: Text) -> Table<Text> {
  pack(rows, columns, cells, blank, (a, b) => a == b)
}

pub fn pack_floats(rows: Int, columns: Int, cells: [Cell<F64>], blank: F64) -> Table<F64> {
  pack(rows, columns, cells, blank, (a, b) => a.bits() == b.bits())
}

// Stands for any type whose equality test ignores a part of each value.
pub data Tagged { key: Int, ignored: Int }

pub fn pack_tagged(rows: Int, columns: Int, cells: [Cell<Tagged>], blank: Tagged) -> Table<Tagged> {
  pack(rows, columns, cells, blank, (a, b) => a.key == b.key)
}

// `pack_compact`

pub fn pack_compact_ints_any_test(
  rows: Int,
  columns: Int,
  cells: [Cell<Int>],
  blank: Int,
  equal: pure fn(Int, Int) -> Bool,
  may_spread: pure fn(Int) -> Bool,
) -> CompactTable<Int> {
  pack_compact(rows, columns, cells, blank, equal, may_spread)
}

pub fn pack_compact_texts(
  rows: Int,
  columns: Int,
  cells: [Cell<Text>],
  blank: Text,
  may_spread: pure fn(Text) -> Bool,
) -> CompactTable<Text> {
  pack_compact(rows, columns, cells, blank, (a, b) => a == b, may_spread)
}

// `change_cell`

pub fn change_cell_ints_any_test(
  edit compact: CompactTable<Int>,
  row: Int,
  column: Int,
  value: Int,
  blank: Int,
  equal: pure fn(Int, Int) -> Bool,
) {
  change_cell(edit compact, row, column, value, blank, equal)
}

pub fn change_cell_texts(
  edit compact: CompactTable<Text>,
  row: Int,
  column: Int,
  value: Text,
  blank: Text,
) {
  // The cell still reads as its new value once the table is saved and loaded, in both formats.
  claim if succeeds {
    json.try_decode<CompactTable<Text>>(json.encode(compact)) is some(loaded)
      and loaded.get(row, column) == value
  }

  claim if succeeds {
    bytes.try_decode<CompactTable<Text>>(bytes.encode(compact)) is some(loaded)
      and loaded.get(row, column) == value
  }

  change_cell(edit compact, row, column, value, blank, (a, b) => a == b)
}

// Saving and loading

// A table that's saved reads back as it was, in both formats. `identical` tells -0.0 from 0.0, and
// calls one NaN the same as another.
pub proof fn saved_tables_read_back(
  ints: Table<Int>,
  texts: Table<Text>,
  floats: Table<F64>,
  optionals: Table<Int?>,
) {
  claim identical(json.try_decode<Table<Int>>(json.encode(ints)), some(ints))
  claim identical(bytes.try_decode<Table<Int>>(bytes.encode(ints)), some(ints))
  claim identical(json.try_decode<Table<Text>>(json.encode(texts)), some(texts))
  claim identical(bytes.try_decode<Table<Text>>(bytes.encode(texts)), some(texts))
  claim identical(json.try_decode<Table<F64>>(json.encode(floats)), some(floats))
  claim identical(bytes.try_decode<Table<F64>>(bytes.encode(floats)), some(floats))
  claim identical(json.try_decode<Table<Int?>>(json.encode(optionals)), some(optionals))
  claim identical(bytes.try_decode<Table<Int?>>(bytes.encode(optionals)), some(optionals))
}

pub proof fn saved_compact_tables_read_back(
  ints: CompactTable<Int>,
  texts: CompactTable<Text>,
  floats: CompactTable<F64>,
  optionals: CompactTable<Int?>,
) {
  claim identical(json.try_decode<CompactTable<Int>>(json.encode(ints)), some(ints))
  claim identical(bytes.try_decode<CompactTable<Int>>(bytes.encode(ints)), some(ints))
  claim identical(json.try_decode<CompactTable<Text>>(json.encode(texts)), some(texts))
  claim identical(bytes.try_decode<CompactTable<Text>>(bytes.encode(texts)), some(texts))
  claim identical(json.try_decode<CompactTable<F64>>(json.encode(floats)), some(floats))
  claim identical(bytes.try_decode<CompactTable<F64>>(bytes.encode(floats)), some(floats))
  claim identical(json.try_decode<CompactTable<Int?>>(json.encode(optionals)), some(optionals))
  claim identical(bytes.try_decode<CompactTable<Int?>>(bytes.encode(optionals)), some(optionals))
}
