// Turns a compact table back into rows.

import ./compact { CompactTable }
import ./defaults { Row }
import ./input { Entry }

// Returns each row's default, and its cells that aren't equal to that. It finds just what lookups
// would, and trusts nothing else about the arrays, which may be damaged or written by hand.
internal fn rows_of<T: Owned + Copy>(
  packed: CompactTable<T>,
  equal: pure fn(T, T) -> Bool,
) -> List<Row<T>> {
  // A table may have 2^56 columns, so this goes by the slots, and doesn't look each cell up.
  slots = slots_by_set(packed.slot_sets)
  List.filled_by(packed.rows(), row => {
    if slots.get(packed.row_sets[row]) is some(own) {
      row_of(packed, row, own, equal)
    } else {
      Row { default: packed.defaults[row], entries: [] }
    }
  })
}

// Lists each set's slots from left to right. `no_owner` counts as a set, since a lookup would find
// its slots if a damaged row were in it.
fn slots_by_set(slot_sets: [i32]) -> Map<i32, List<Size>> {
  var slots = Map<i32, List<Size>>()
  for slot, set in slot_sets { slots.get_or_insert(set, []).push(slot) }
  slots
}

// Takes the slots of the row's set. Packing puts them all within the row's columns, but a table
// that's written by hand may have one set for many rows, each at its own offset.
fn row_of<T: Owned + Copy>(
  packed: CompactTable<T>,
  row: Size,
  slots: [Size],
  equal: pure fn(T, T) -> Bool,
) -> Row<T> {
  offset = packed.offsets[row]
  default = packed.defaults[row]
  first = slots.partition_point(slot => slot < offset)
  end = slots.partition_point(slot => slot < offset + packed.columns)

  var entries = List<Entry<T>>()
  for at in first..end {
    value = packed.values[slots[at]]
    if not equal(value, default) { entries.push(Entry { column: slots[at] - offset, value }) }
  }

  Row { default, entries }
}
