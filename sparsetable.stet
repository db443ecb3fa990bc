// Packs a sparse two-dimensional table into flat arrays by row displacement.
//
// Each row's commonest value becomes its default, and its other entries slide into the gaps of one
// array that all the rows share. Looking up a cell takes constant time.

pub module

import ./defaults { Row }
import ./input
import ./packed
import ./placement

pub type Cell<T: Owned> = input.Cell<T>
pub type Table<T: Owned> = packed.Table<T>
pub type Offset = packed.Offset
pub type PackError = input.PackError
pub type Position = input.Position

// What a Table's `owners` has for a slot that no row uses.
pub const no_owner: i32 = packed.no_owner

// Packs a table that has the given cells, in any order, and `blank` in all the others.
//
// `equal` says whether one value can stand in for another, so a lookup may give any value that it
// calls equal to the cell's. It should be reflexive, symmetric and transitive. A cell may be given
// more than once if its values are equal.
pub fn pack<T: Owned + Copy>(
  rows: Int,
  columns: Int,
  cells: [Cell<T>],
  blank: T,
  equal: pure fn(T, T) -> Bool,
) -> Table<T> fails PackError {
  filled_rows = input.into_rows(rows, columns, cells, equal)

  var reduced = List<Row<T>>()
  for filled in take filled_rows {
    reduced.push(defaults.with_default(filled, columns, blank, equal))
  }

  placement.lay_out(reduced, placement.choose_offsets(reduced), columns, blank)
}
