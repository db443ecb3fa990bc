// What the tree of rows holds, and lemmas about it.

part of sharing

spec fn have_same_columns<T: Owned>(rows: [Row<T>], a: Int, b: Int) -> Bool {
  0 <= a < rows.size
    and 0 <= b < rows.size
    and rows[a].entries.size == rows[b].entries.size
    and every at in 0..rows[a].entries.size {
      rows[a].entries[at].column == rows[b].entries[at].column
    }
}

// Whether two rows have the same columns, and equal values in the first `count` of them.
spec fn agree<T: Owned>(
  rows: [Row<T>],
  a: Int,
  b: Int,
  count: Int,
  equal: pure fn(T, T) -> Bool,
) -> Bool {
  have_same_columns(rows, a, b)
    and count <= rows[a].entries.size
    and every at in 0..count { equal(rows[a].entries[at].value, rows[b].entries[at].value) }
}

spec fn is_topmost<T: Owned>(
  rows: [Row<T>],
  row: Int,
  count: Int,
  equal: pure fn(T, T) -> Bool,
) -> Bool {
  every above in 0..row { not agree(rows, above, row, count, equal) }
}

// Whether `top` is the topmost row that agrees with `row` that far.
spec fn is_top_for<T: Owned>(
  rows: [Row<T>],
  top: Int,
  row: Int,
  count: Int,
  equal: pure fn(T, T) -> Bool,
) -> Bool {
  agree(rows, top, row, count, equal) and is_topmost(rows, top, count, equal)
}

// Whether `row` is the first to part from `top` with its value at this entry.
spec fn is_fork<T: Owned>(
  rows: [Row<T>],
  top: Int,
  at: Int,
  row: Int,
  equal: pure fn(T, T) -> Bool,
) -> Bool {
  top < row
    and is_top_for(rows, top, row, at, equal)
    and at < rows[row].entries.size
    and is_topmost(rows, row, at + 1, equal)
}

spec fn are_in_bounds<T: Owned>(forks: Forks, rows: [Row<T>], done: Int) -> Bool {
  every key, others in forks {
    every other in others { other < done and have_same_columns(rows, key.0, other) }
  }
}

spec fn are_sound<T: Owned>(forks: Forks, rows: [Row<T>], equal: pure fn(T, T) -> Bool) -> Bool {
  every key, others in forks {
    every other in others { is_fork(rows, key.0, key.1, other, equal) }
  }
}

spec fn are_complete<T: Owned>(
  forks: Forks,
  rows: [Row<T>],
  done: Int,
  equal: pure fn(T, T) -> Bool,
) -> Bool {
  every row: Size {
    every top: Size {
      every at: Size {
        if row < done and is_fork(rows, top, at, row, equal) {
          forks.get((top, at)) is some(others) and others.has(row)
        }
      }
    }
  }
}

// If `row` parts from `top` at this entry, and another goes the same way, there's a fork for that.
proof fn agreeing_row_has_fork<T: Owned>(
  rows: [Row<T>],
  top: Int,
  at: Int,
  row: Int,
  other: Int,
  equal: pure fn(T, T) -> Bool,
) {
  require is_equivalence(equal), at >= 0, other >= 0, is_top_for(rows, top, row, at, equal)
  require at < rows[row].entries.size,
    not equal(rows[row].entries[at].value, rows[top].entries[at].value)
  claim if agree(rows, other, row, at + 1, equal) {
    any first in 0..=other {
      is_fork(rows, top, at, first, equal)
        and equal(rows[row].entries[at].value, rows[first].entries[at].value)
    }
  }

  decreases other

  if not agree(rows, other, row, at + 1, equal) { return }
  if range_list(0, other).first_where(above => agree(rows, above, other, at + 1, equal))
      is some(above) {
    agreeing_row_has_fork(rows, top, at, row, above, equal)
  }
}

// A row is added to the tree in only one place.
proof fn forks_once<T: Owned>(
  rows: [Row<T>],
  top: Int,
  at: Int,
  row: Int,
  equal: pure fn(T, T) -> Bool,
) {
  claim every other_top: Size {
    every other_at: Size {
      if is_equivalence(equal)
          and is_fork(rows, top, at, row, equal)
          and is_fork(rows, other_top, other_at, row, equal) {
        other_top == top and other_at == at
      }
    }
  }
}

// Whether the table reads as this row, none of whose entries is its default.
spec fn reads_as<T: Owned>(
  compact: CompactTable<T>,
  at: Int,
  row: Row<T>,
  equal: pure fn(T, T) -> Bool,
) -> Bool {
  0 <= at < compact.rows()
    and row.is_valid(compact.columns)
    and identical(compact.defaults[at], row.default)
    and (every entry in row.entries {
      not equal(entry.value, row.default)
        and compact.get(at, entry.column) is some(found)
        and equal(entry.value, found)
    })
    and every column in 0..compact.columns {
      has_column(row.entries, column) or identical(compact.get(at, column), some(row.default))
    }
}

// If the rows that are alike have one top, and each has its top's entries, no more can share.
proof fn alike_rows_are_fully_shared<T: Owned>(
  compact: CompactTable<T>,
  rows: [Row<T>],
  tops: [Size],
  equal: pure fn(T, T) -> Bool,
) {
  require is_equivalence(equal), rows.size == compact.rows(), tops.size == rows.size
  require every at, row in rows {
    row.is_valid(compact.columns)
      and identical(compact.defaults[at], row.default)
      and every entry in row.entries { not equal(entry.value, row.default) }
  }

  require every at, top in tops {
    agree(rows, top, at, rows[at].entries.size, equal)
      and share_slots(compact, at, top)
      and has_entries(compact, at, rows[top].entries)
  }

  require every a in 0..rows.size {
    every b in 0..rows.size {
      if agree(rows, a, b, rows[a].entries.size, equal) { tops[a] == tops[b] }
    }
  }

  claim is_fully_shared(compact, equal)

  prove every a in 0..rows.size {
    every b in 0..rows.size {
      if have_same_entries(compact, a, b, equal) { share_slots(compact, a, b) }
    }
  } by {
    same_entries_agree(compact, rows, a, b, equal)
  }
}

// Rows that can be seen in the table to have the same entries were found to be alike.
proof fn same_entries_agree<T: Owned>(
  compact: CompactTable<T>,
  rows: [Row<T>],
  a: Int,
  b: Int,
  equal: pure fn(T, T) -> Bool,
) {
  require is_equivalence(equal), 0 <= a < rows.size, 0 <= b < rows.size
  require reads_as(compact, a, rows[a], equal), reads_as(compact, b, rows[b], equal)
  require have_same_entries(compact, a, b, equal)
  claim agree(rows, a, b, rows[a].entries.size, equal)

  same_columns_line_up(rows[a].entries, rows[b].entries)
}

proof fn same_columns_line_up<T: Owned>(a: [Entry<T>], b: [Entry<T>]) {
  require is_ordered(a), is_ordered(b)
  require every entry in a { has_column(b, entry.column) }
  require every entry in b { has_column(a, entry.column) }
  claim a.size == b.size and every at in 0..a.size { a[at].column == b[at].column }

  same_members_sorted(a.map(entry => entry.column), b.map(entry => entry.column), (x, y) => x < y)
}

// Rows that can be seen in the table to have equal slots were given equal entries.
pub proof fn equal_slots_have_equal_entries<T: Owned>(
  compact: CompactTable<T>,
  a: Int,
  b: Int,
  a_entries: [Entry<T>],
  b_entries: [Entry<T>],
  equal: pure fn(T, T) -> Bool,
) {
  require is_ordered(a_entries), has_entries(compact, a, a_entries)
  require is_ordered(b_entries), has_entries(compact, b, b_entries)
  require have_equal_slots(compact, a, b, equal)
  claim have_equal_entries(a_entries, b_entries, equal)

  same_columns_line_up(a_entries, b_entries)
}
