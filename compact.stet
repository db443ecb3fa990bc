// The compact form of a table, in which rows share slots, and how to look a cell up in it.

import bytes { Bytes }
import json { Json }
import ./packed { Offset }

// A table whose slots belong to sets of entries, each of which any number of rows may use. A set's
// number is that of its topmost row, and a slot that isn't used is in the set `no_owner`.
//
// A row and a column lead to the slot `offsets[row] + column`. If that slot exists and is in the
// row's set, the cell is in `values`. Otherwise it's `defaults[row]`.
//
// No field is called `owners`. A reader skips the fields that it doesn't know, so a saved table
// would then load as an ordinary one, and give wrong cells.
pub data CompactTable<T: Owned> {
  columns: Size,
  defaults: List<T>,
  offsets: List<Offset>,
  row_sets: List<i32>,
  slot_sets: List<i32>,
  values: List<T>,
}
  where offsets.size == defaults.size
    and row_sets.size == defaults.size
    and slot_sets.size == values.size

pub CompactTable<T: Owned + Json> is Json
pub CompactTable<T: Owned + Bytes<For>> is Bytes

pub fn CompactTable.rows(self) -> Size { @defaults.size }

// Returns a cell's value without copying it, or none if the cell is outside the table.
pub fn CompactTable.get(self, row: Int, column: Int) -> read T? {
  claim never panics
  claim never allocates
  claim terminates
  claim (result is not none) == (0 <= row < @rows() and 0 <= column < @columns)

  if not (0 <= row < @rows() and 0 <= column < @columns) { return none }
  slot = @offsets[row] + column
  is_entry = 0 <= slot < @slot_sets.size and @slot_sets[slot] == @row_sets[row]
  if is_entry { @values[slot] } else { @defaults[row] }
}
