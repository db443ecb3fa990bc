// A lemma about where the rows end up.

part of placement

// What `choose_offsets` claims of the offsets can be seen in the owners.
pub proof fn leftmost_row_cant_move<T: Owned>(
  packed: Table<T>,
  rows: [Row<T>],
  row: Int,
  distance: Int,
) {
  require has_owners_of(packed, rows), 0 <= row < rows.size, distance > 0
  require not rows[row].entries.is_empty(), is_leftmost(rows, packed.offsets, row)
  claim not can_move_left(packed.owners, row, distance)

  lower = packed.offsets[row] - distance
  entries = rows[row].entries
  if lower >= -entries[0].column {
    prove any other in 0..rows.size {
      other != row and not are_apart(entries, lower, rows[other].entries, packed.offsets[other])
    }
  }
}
