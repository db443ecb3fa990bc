// The terms in which claims say that rows are alike, and share their slots. None of this runs.
//
// Rows are alike if they have equal values in the same columns, whatever their defaults. That's
// `entries_match` before they're laid out, and `slots_match` once they're in a table.

part proofs/sharing

import ./compact { CompactTable }
import ./input { Entry, has_column, is_ordered }
import ./packed { no_owner }

// Whether two rows' entries are in the same columns, and have equal values.
pub spec fn entries_match<T: Owned>(
  a: [Entry<T>],
  b: [Entry<T>],
  equal: pure fn(T, T) -> Bool,
) -> Bool {
  a.size == b.size and every at in 0..a.size {
    a[at].column == b[at].column and equal(a[at].value, b[at].value)
  }
}

// Whether two rows have slots for the same columns, with equal values in them.
pub spec fn slots_match<T: Owned>(
  compact: CompactTable<T>,
  a: Int,
  b: Int,
  equal: pure fn(T, T) -> Bool,
) -> Bool {
  every column in 0..compact.columns {
    if has_slot(compact, a, column) {
      has_slot(compact, b, column)
        and equal(
          compact.values[compact.offsets[a] + column],
          compact.values[compact.offsets[b] + column],
        )
    } else {
      not has_slot(compact, b, column)
    }
  }
}

// Whether a lookup of this cell finds a slot, and not the row's default.
pub spec fn has_slot<T: Owned>(compact: CompactTable<T>, row: Int, column: Int) -> Bool {
  0 <= row < compact.rows()
    and 0 <= column < compact.columns
    and 0 <= compact.offsets[row] + column < compact.slot_sets.size
    and compact.slot_sets[compact.offsets[row] + column] == compact.row_sets[row]
}

// Whether a row's slots hold exactly these entries.
pub spec fn has_entries<T: Owned>(compact: CompactTable<T>, row: Int, entries: [Entry<T>]) -> Bool {
  (every entry in entries {
    has_slot(compact, row, entry.column)
      and identical(compact.values[compact.offsets[row] + entry.column], entry.value)
  })
    and every column in 0..compact.columns {
      not has_slot(compact, row, column) or has_column(entries, column)
    }
}

// Whether two rows use the very same slots.
pub spec fn share_slots<T: Owned>(compact: CompactTable<T>, a: Int, b: Int) -> Bool {
  0 <= a < compact.rows()
    and 0 <= b < compact.rows()
    and compact.row_sets[a] == compact.row_sets[b]
    and compact.offsets[a] == compact.offsets[b]
}

// Whether each slot that's used belongs to a set, and holds a cell of the row that numbers the set.
pub spec fn has_no_stray_slot<T: Owned>(compact: CompactTable<T>) -> Bool {
  every slot, set in compact.slot_sets {
    set == no_owner
      or (0 <= set < compact.rows()
        and compact.row_sets[set] == set
        and 0 <= slot - compact.offsets[set] < compact.columns)
  }
}

// Whether slots are only spent on entries, which are the cells that don't read as the default.
pub spec fn has_no_slot_for_default<T: Owned>(
  compact: CompactTable<T>,
  equal: pure fn(T, T) -> Bool,
) -> Bool {
  every row in 0..compact.rows() {
    every column in 0..compact.columns {
      if has_slot(compact, row, column) {
        not equal(compact.values[compact.offsets[row] + column], compact.defaults[row])
      }
    }
  }
}

// Whether slots are only spent on entries, and rows with the same entries share theirs.
pub spec fn is_fully_shared<T: Owned>(
  compact: CompactTable<T>,
  equal: pure fn(T, T) -> Bool,
) -> Bool {
  has_no_slot_for_default(compact, equal) and every a in 0..compact.rows() {
    every b in 0..compact.rows() {
      if slots_match(compact, a, b, equal) { share_slots(compact, a, b) }
    }
  }
}
