// The ordinary table that `pack` gives, and the limits and offsets that a compact table shares.
//
// An importer's record of its saved types names this file for `Table` and `Offset`, and
// compact.stet for `CompactTable`. Moving one of them, or renaming its file, would stop that
// program's release.

import bytes { Bytes }
import json { Json }

// The owner of a slot that no row uses.
pub const no_owner: i32 = -1

// A slot's owner is kept in four bytes, since there's one beside every value.
pub const max_rows = 1 << 31

// How far a row's columns are shifted to give their slots. It's negative if the row's first entry
// was slid to the left of its column.
pub type Offset = Int where -(1 << 56) <= it <= 1 << 56

// An ordinary table. A row and a column lead to the slot `offsets[row] + column`. If that exists
// and `owners` says that the row has it, the cell is in `values`. Otherwise it's `defaults[row]`.
pub data Table<T: Owned> {
  columns: Size,
  defaults: List<T>,
  offsets: List<Offset>,
  owners: List<i32>,
  values: List<T>,
} where offsets.size == defaults.size and owners.size == values.size

pub Table<T: Owned + Json> is Json
pub Table<T: Owned + Bytes<For>> is Bytes

pub fn Table.rows(self) -> Size { @defaults.size }

// Returns a cell's value without copying it, or none if the cell is outside the table.
pub fn Table.get(self, row: Int, column: Int) -> read T? {
  claim never panics
  claim never allocates
  claim terminates
  claim (result is not none) == (0 <= row < @rows() and 0 <= column < @columns)

  if not (0 <= row < @rows() and 0 <= column < @columns) { return none }
  slot = @offsets[row] + column
  if 0 <= slot < @owners.size and @owners[slot] == row { @values[slot] } else { @defaults[row] }
}
