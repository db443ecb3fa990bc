// Lemmas about how rows share after a change.

part of changing

// If only one row changes, and it joins any row that's like it, no two rows are left to share.
pub proof fn stays_fully_shared<T: Owned>(
  before: CompactTable<T>,
  after: CompactTable<T>,
  row: Int,
  equal: pure fn(T, T) -> Bool,
) {
  require is_equivalence(equal), is_fully_shared(before, equal), 0 <= row < before.rows()
  require after.columns == before.columns, identical(after.defaults, before.defaults)
  require every other in 0..before.rows() { other == row or keeps_slots(before, after, other) }
  require every column in 0..after.columns {
    if has_slot(after, row, column) {
      not equal(after.values[after.offsets[row] + column], after.defaults[row])
    }
  }

  require every a in 0..before.rows() {
    every b in 0..before.rows() {
      if a != row and b != row and share_slots(before, a, b) { share_slots(after, a, b) }
    }
  }

  require every alike in 0..before.rows() {
    if alike != row and slots_match(after, row, alike, equal) {
      any other in 0..=alike { other != row and share_slots(after, row, other) }
    }
  }

  claim is_fully_shared(after, equal)

  prove has_no_slot_for_default(after, equal)
  prove every a in 0..after.rows() {
    every b in 0..after.rows() {
      if a != row and b != row and slots_match(after, a, b, equal) { share_slots(after, a, b) }
    }
  } by {
    prove slots_match(before, a, b, equal)
  }

  prove every b in 0..after.rows() {
    if b != row and slots_match(after, row, b, equal) { share_slots(after, row, b) }
  }
}
