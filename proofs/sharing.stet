// The lemma that leads from `slots_match` to `entries_match`.

part of sharing

pub proof fn slots_match_as_entries_do<T: Owned>(
  compact: CompactTable<T>,
  a: Int,
  b: Int,
  a_entries: [Entry<T>],
  b_entries: [Entry<T>],
  equal: pure fn(T, T) -> Bool,
) {
  require is_ordered(a_entries), has_entries(compact, a, a_entries)
  require is_ordered(b_entries), has_entries(compact, b, b_entries)
  require slots_match(compact, a, b, equal)
  claim entries_match(a_entries, b_entries, equal)

  same_columns_line_up(a_entries, b_entries)
}

proof fn same_columns_line_up<T: Owned>(a: [Entry<T>], b: [Entry<T>]) {
  require is_ordered(a), is_ordered(b)
  require every entry in a { has_column(b, entry.column) }
  require every entry in b { has_column(a, entry.column) }
  claim a.size == b.size and every at in 0..a.size { a[at].column == b[at].column }

  same_members_sorted(a.map(entry => entry.column), b.map(entry => entry.column), (x, y) => x < y)
}
