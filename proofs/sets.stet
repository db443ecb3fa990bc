// The lemma that shows that packing leaves no rows that could share.

part of sets

// If the rows that are alike have one top, and each has its top's entries, no more can share.
proof fn alike_rows_are_fully_shared<T: Owned>(
  compact: CompactTable<T>,
  rows: [Row<T>],
  tops: [Size],
  equal: pure fn(T, T) -> Bool,
) {
  require is_equivalence(equal), rows.size == compact.rows(), tops.size == rows.size
  require every at, row in rows {
    row.is_valid(compact.columns)
      and identical(compact.defaults[at], row.default)
      and every entry in row.entries { not equal(entry.value, row.default) }
  }

  require every at, top in tops {
    entries_match(rows[top].entries, rows[at].entries, equal)
      and share_slots(compact, at, top)
      and has_entries(compact, at, rows[top].entries)
  }

  require every a in 0..rows.size {
    every b in 0..rows.size {
      if entries_match(rows[a].entries, rows[b].entries, equal) { tops[a] == tops[b] }
    }
  }

  claim is_fully_shared(compact, equal)

  prove every a in 0..rows.size {
    every b in 0..rows.size {
      if slots_match(compact, a, b, equal) { share_slots(compact, a, b) }
    }
  } by {
    slots_match_as_entries_do(compact, a, b, rows[tops[a]].entries, rows[tops[b]].entries, equal)
  }
}
