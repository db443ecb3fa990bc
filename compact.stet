// The compact form of a table, in which rows share slots, and how to look a cell up in it.

import bytes { Bytes }
import json { Json }
import ./input { Entry, has_column }
import ./packed { Offset }

// A table whose slots belong to sets of entries, each of which any number of rows may use. A set's
// number is that of its topmost row, and a slot that isn't used is in the set `no_owner`.
//
// A row and a column lead to the slot `offsets[row] + column`. If that slot exists and is in the
// row's set, the cell is in `values`. Otherwise it's `defaults[row]`.
//
// No field is called `owners`. A reader skips the fields that it doesn't know, so a saved table
// would then load as an ordinary one, and give wrong cells.
pub data CompactTable<T: Owned> {
  columns: Size,
  defaults: List<T>,
  offsets: List<Offset>,
  row_sets: List<i32>,
  slot_sets: List<i32>,
  values: List<T>,
}
  where offsets.size == defaults.size
    and row_sets.size == defaults.size
    and slot_sets.size == values.size

pub CompactTable<T: Owned + Json> is Json
pub CompactTable<T: Owned + Bytes<For>> is Bytes

pub fn CompactTable.rows(self) -> Size { @defaults.size }

// Returns a cell's value without copying it, or none if the cell is outside the table.
pub fn CompactTable.get(self, row: Int, column: Int) -> read T? {
  claim never panics
  claim never allocates
  claim terminates
  claim (result is not none) == (0 <= row < @rows() and 0 <= column < @columns)

  if not (0 <= row < @rows() and 0 <= column < @columns) { return none }
  slot = @offsets[row] + column
  is_entry = 0 <= slot < @slot_sets.size and @slot_sets[slot] == @row_sets[row]
  if is_entry { @values[slot] } else { @defaults[row] }
}

// Whether a lookup of this cell finds a slot, and not the row's default.
pub spec fn has_slot<T: Owned>(compact: CompactTable<T>, row: Int, column: Int) -> Bool {
  0 <= row < compact.rows()
    and 0 <= column < compact.columns
    and 0 <= compact.offsets[row] + column < compact.slot_sets.size
    and compact.slot_sets[compact.offsets[row] + column] == compact.row_sets[row]
}

pub spec fn share_slots<T: Owned>(compact: CompactTable<T>, a: Int, b: Int) -> Bool {
  0 <= a < compact.rows()
    and 0 <= b < compact.rows()
    and compact.row_sets[a] == compact.row_sets[b]
    and compact.offsets[a] == compact.offsets[b]
}

// Whether a row's slots hold exactly these entries.
pub spec fn has_entries<T: Owned>(compact: CompactTable<T>, row: Int, entries: [Entry<T>]) -> Bool {
  (every entry in entries {
    has_slot(compact, row, entry.column)
      and identical(compact.values[compact.offsets[row] + entry.column], entry.value)
  })
    and every column in 0..compact.columns {
      not has_slot(compact, row, column) or has_column(entries, column)
    }
}
