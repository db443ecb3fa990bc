// Lemmas about how rows share after a change.

part of changing

// A row that has joined any row whose entries match has joined any whose slots do.
proof fn joining_shows_in_slots<T: Owned>(
  compact: CompactTable<T>,
  rows: [Row<T>],
  tops: [Size],
  row: Int,
  equal: pure fn(T, T) -> Bool,
) {
  require rows.size == compact.rows(), tops.size == rows.size, 0 <= row < rows.size
  require every at, top in tops {
    top <= at
      and is_ordered(rows[top].entries)
      and share_slots(compact, at, top)
      and has_entries(compact, at, rows[top].entries)
  }

  require every at, top in tops {
    if is_equivalence(equal)
        and at != row
        and entries_match(rows[tops[row]].entries, rows[top].entries, equal) {
      any other in 0..=at { other != row and tops[other] == tops[row] }
    }
  }

  claim if is_equivalence(equal) { has_joined_any_like_row(compact, row, equal) }

  prove every at, top in tops {
    if slots_match(compact, row, at, equal) {
      entries_match(rows[tops[row]].entries, rows[top].entries, equal)
    }
  } by {
    slots_match_as_entries_do(compact, row, at, rows[tops[row]].entries, rows[top].entries, equal)
  }
}

// If only one row changes, and it joins any row that's like it, no two rows are left to share.
proof fn stays_fully_shared<T: Owned>(
  before: CompactTable<T>,
  after: CompactTable<T>,
  row: Int,
  equal: pure fn(T, T) -> Bool,
) {
  require 0 <= row < before.rows()
  require after.columns == before.columns, identical(after.defaults, before.defaults)
  require others_keep_slots(before, after, row), others_still_share(before, after, row)
  require if is_equivalence(equal) { has_joined_any_like_row(after, row, equal) }
  require if is_equivalence(equal) and has_no_slot_for_default(before, equal) {
    every column in 0..after.columns {
      if has_slot(after, row, column) {
        not equal(after.values[after.offsets[row] + column], after.defaults[row])
      }
    }
  }

  claim if is_equivalence(equal) and is_fully_shared(before, equal) {
    is_fully_shared(after, equal)
  }

  if not (is_equivalence(equal) and is_fully_shared(before, equal)) { return }

  prove every b in 0..after.rows() {
    if b != row and slots_match(after, row, b, equal) { share_slots(after, row, b) }
  }
}
