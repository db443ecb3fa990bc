// Lemmas that show that packing leaves no rows that could share.

part of sets

// Whether the table reads as this row, none of whose entries is its default.
spec fn reads_as<T: Owned>(
  compact: CompactTable<T>,
  at: Int,
  row: Row<T>,
  equal: pure fn(T, T) -> Bool,
) -> Bool {
  0 <= at < compact.rows()
    and row.is_valid(compact.columns)
    and identical(compact.defaults[at], row.default)
    and (every entry in row.entries {
      not equal(entry.value, row.default)
        and compact.get(at, entry.column) is some(found)
        and equal(entry.value, found)
    })
    and every column in 0..compact.columns {
      has_column(row.entries, column) or identical(compact.get(at, column), some(row.default))
    }
}

// If the rows that are alike have one top, and each has its top's entries, no more can share.
proof fn alike_rows_are_fully_shared<T: Owned>(
  compact: CompactTable<T>,
  rows: [Row<T>],
  tops: [Size],
  equal: pure fn(T, T) -> Bool,
) {
  require is_equivalence(equal), rows.size == compact.rows(), tops.size == rows.size
  require every at, row in rows {
    row.is_valid(compact.columns)
      and identical(compact.defaults[at], row.default)
      and every entry in row.entries { not equal(entry.value, row.default) }
  }

  require every at, top in tops {
    agree(rows, top, at, rows[at].entries.size, equal)
      and share_slots(compact, at, top)
      and has_entries(compact, at, rows[top].entries)
  }

  require every a in 0..rows.size {
    every b in 0..rows.size {
      if agree(rows, a, b, rows[a].entries.size, equal) { tops[a] == tops[b] }
    }
  }

  claim is_fully_shared(compact, equal)

  prove every a in 0..rows.size {
    every b in 0..rows.size {
      if have_same_entries(compact, a, b, equal) { share_slots(compact, a, b) }
    }
  } by {
    same_entries_agree(compact, rows, a, b, equal)
  }
}

// Rows that can be seen in the table to have the same entries were found to be alike.
proof fn same_entries_agree<T: Owned>(
  compact: CompactTable<T>,
  rows: [Row<T>],
  a: Int,
  b: Int,
  equal: pure fn(T, T) -> Bool,
) {
  require is_equivalence(equal), 0 <= a < rows.size, 0 <= b < rows.size
  require reads_as(compact, a, rows[a], equal), reads_as(compact, b, rows[b], equal)
  require have_same_entries(compact, a, b, equal)
  claim agree(rows, a, b, rows[a].entries.size, equal)

  same_columns_line_up(rows[a].entries, rows[b].entries)
}
