// The terms in which claims say that rows are alike, and share their slots. None of this runs.

import ./compact { CompactTable }
import ./input { Entry, has_column, is_ordered }

// Whether a lookup of this cell finds a slot, and not the row's default.
pub spec fn has_slot<T: Owned>(compact: CompactTable<T>, row: Int, column: Int) -> Bool {
  0 <= row < compact.rows()
    and 0 <= column < compact.columns
    and 0 <= compact.offsets[row] + column < compact.slot_sets.size
    and compact.slot_sets[compact.offsets[row] + column] == compact.row_sets[row]
}

pub spec fn share_slots<T: Owned>(compact: CompactTable<T>, a: Int, b: Int) -> Bool {
  0 <= a < compact.rows()
    and 0 <= b < compact.rows()
    and compact.row_sets[a] == compact.row_sets[b]
    and compact.offsets[a] == compact.offsets[b]
}

// Whether a row's slots hold exactly these entries.
pub spec fn has_entries<T: Owned>(compact: CompactTable<T>, row: Int, entries: [Entry<T>]) -> Bool {
  (every entry in entries {
    has_slot(compact, row, entry.column)
      and identical(compact.values[compact.offsets[row] + entry.column], entry.value)
  })
    and every column in 0..compact.columns {
      not has_slot(compact, row, column) or has_column(entries, column)
    }
}

// Whether two rows differ from their defaults in the same columns, and have equal values there.
pub spec fn have_same_entries<T: Owned>(
  compact: CompactTable<T>,
  a: Int,
  b: Int,
  equal: pure fn(T, T) -> Bool,
) -> Bool {
  require 0 <= a < compact.rows(), 0 <= b < compact.rows()

  every column in 0..compact.columns {
    compact.get(a, column) is some(x)
      and compact.get(b, column) is some(y)
      and if equal(x, compact.defaults[a]) {
        equal(y, compact.defaults[b])
      } else {
        not equal(y, compact.defaults[b]) and equal(x, y)
      }
  }
}

pub spec fn have_equal_entries<T: Owned>(
  a: [Entry<T>],
  b: [Entry<T>],
  equal: pure fn(T, T) -> Bool,
) -> Bool {
  a.size == b.size and every at in 0..a.size {
    a[at].column == b[at].column and equal(a[at].value, b[at].value)
  }
}

// Whether two rows have slots for the same columns, with equal values in them.
pub spec fn have_equal_slots<T: Owned>(
  compact: CompactTable<T>,
  a: Int,
  b: Int,
  equal: pure fn(T, T) -> Bool,
) -> Bool {
  every column in 0..compact.columns {
    if has_slot(compact, a, column) {
      has_slot(compact, b, column)
        and equal(
          compact.values[compact.offsets[a] + column],
          compact.values[compact.offsets[b] + column],
        )
    } else {
      not has_slot(compact, b, column)
    }
  }
}

pub spec fn has_no_slot_for_default<T: Owned>(
  compact: CompactTable<T>,
  equal: pure fn(T, T) -> Bool,
) -> Bool {
  every row in 0..compact.rows() {
    every column in 0..compact.columns {
      if has_slot(compact, row, column) {
        not equal(compact.values[compact.offsets[row] + column], compact.defaults[row])
      }
    }
  }
}

// Whether slots are only spent on entries, and rows with the same entries share theirs.
pub spec fn is_fully_shared<T: Owned>(
  compact: CompactTable<T>,
  equal: pure fn(T, T) -> Bool,
) -> Bool {
  has_no_slot_for_default(compact, equal) and every a in 0..compact.rows() {
    every b in 0..compact.rows() {
      if have_same_entries(compact, a, b, equal) { share_slots(compact, a, b) }
    }
  }
}

pub proof fn same_columns_line_up<T: Owned>(a: [Entry<T>], b: [Entry<T>]) {
  require is_ordered(a), is_ordered(b)
  require every entry in a { has_column(b, entry.column) }
  require every entry in b { has_column(a, entry.column) }
  claim a.size == b.size and every at in 0..a.size { a[at].column == b[at].column }

  same_members_sorted(a.map(entry => entry.column), b.map(entry => entry.column), (x, y) => x < y)
}

// Rows that can be seen in the table to have equal slots were given equal entries.
pub proof fn equal_slots_have_equal_entries<T: Owned>(
  compact: CompactTable<T>,
  a: Int,
  b: Int,
  a_entries: [Entry<T>],
  b_entries: [Entry<T>],
  equal: pure fn(T, T) -> Bool,
) {
  require is_ordered(a_entries), has_entries(compact, a, a_entries)
  require is_ordered(b_entries), has_entries(compact, b, b_entries)
  require have_equal_slots(compact, a, b, equal)
  claim have_equal_entries(a_entries, b_entries, equal)

  same_columns_line_up(a_entries, b_entries)
}
