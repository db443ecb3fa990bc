// A generic function is proved for the types and equality tests that it's given. This file gives it
// some, and is only here for those proofs.

import ./sparsetable { Cell, Table, pack }

pub fn pack_ints(rows: Int, columns: Int, cells: [Cell<Int>], blank: Int) -> Table<Int> {
  pack(rows, columns, cells, blank, (a, b) => a == b)
}

pub fn pack_texts(rows: Int, columns: Int, cells: [Cell<Text>], blank: Text) -> Table<Text> {
  pack(rows, columns, cells, blank, (a, b) => a == b)
}

// Stands for any type whose equality test ignores a part of each value.
pub data Tagged { key: Int, ignored: Int }

pub fn pack_tagged(rows: Int, columns: Int, cells: [Cell<Tagged>], blank: Tagged) -> Table<Tagged> {
  pack(rows, columns, cells, blank, (a, b) => a.key == b.key)
}
