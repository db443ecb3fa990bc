// Turns a compact table back into rows.

import ./compact { CompactTable }
import ./defaults { Row }
import ./input { Entry, has_column, is_ordered, stands_for }

// Returns each row's default, and its cells that aren't equal to that. It finds just what lookups
// would, and trusts nothing else about the arrays, which may be damaged or written by hand.
internal fn rows_of<T: Owned + Copy>(
  packed: CompactTable<T>,
  equal: pure fn(T, T) -> Bool,
) -> List<Row<T>> {
  claim never panics
  claim result.size == packed.rows()
  claim every at, row in result { is_row_of(packed, at, row, equal) }

  // A table may have 2^56 columns, so this goes by the slots, and doesn't look each cell up.
  slots = slots_by_set(packed.slot_sets)
  List.filled_by(packed.rows(), row => {
    if slots.get(packed.row_sets[row]) is some(own) {
      row_of(packed, row, own, equal)
    } else {
      Row { default: packed.defaults[row], entries: [] }
    }
  })
}

// Lists each set's slots from left to right. `no_owner` counts as a set, since a lookup would find
// its slots if a damaged row were in it.
fn slots_by_set(slot_sets: [i32]) -> Map<i32, List<Size>> {
  claim every set in slot_sets { result.has(set) }
  claim every set, own in result { are_slots_of(slot_sets, set, own) }

  var slots = Map<i32, List<Size>>()
  for slot, set in slot_sets {
    invariant every done in 0..slot { slots.has(slot_sets[done]) }
    invariant every other, own in slots { are_slots_of(slot_sets[..slot], other, own) }

    slots.get_or_insert(set, []).push(slot)
  }

  slots
}

// Takes the slots of the row's set. Packing puts them all within the row's columns, but a table
// that's written by hand may have one set for many rows, each at its own offset.
fn row_of<T: Owned + Copy>(
  packed: CompactTable<T>,
  row: Size,
  slots: [Size],
  equal: pure fn(T, T) -> Bool,
) -> Row<T> {
  // If this were a `proved require`, an importer's `must not panic` couldn't clear the index below.
  require row < packed.rows()
  proved require are_slots_of(packed.slot_sets, packed.row_sets[row], slots)
  claim never panics
  claim is_row_of(packed, row, result, equal)

  offset = packed.offsets[row]
  default = packed.defaults[row]
  first = slots.partition_point(slot => slot < offset)
  end = slots.partition_point(slot => slot < offset + packed.columns)

  var entries = List<Entry<T>>()
  for at in first..end {
    invariant every entry in entries {
      not equal(entry.value, default) and any done in first..at {
        entry.column == slots[done] - offset and identical(entry.value, packed.values[slots[done]])
      }
    }

    invariant every done in first..at {
      equal(packed.values[slots[done]], default) or has_column(entries, slots[done] - offset)
    }

    value = packed.values[slots[at]]
    if not equal(value, default) { entries.push(Entry { column: slots[at] - offset, value }) }
  }

  Row { default, entries }
}

// Whether these are all of a set's slots, from left to right.
spec fn are_slots_of(slot_sets: [i32], set: i32, slots: [Size]) -> Bool {
  (every slot in slots { slot < slot_sets.size and slot_sets[slot] == set })
    and (every slot in 0..slot_sets.size { slot_sets[slot] != set or slots.has(slot) })
    and every j in 0..slots.size {
      every i in 0..j { slots[i] < slots[j] }
    }
}

// Whether a row has what lookups find in the table, and no entry that's equal to its default.
pub spec fn is_row_of<T: Owned>(
  packed: CompactTable<T>,
  at: Int,
  row: Row<T>,
  equal: pure fn(T, T) -> Bool,
) -> Bool {
  0 <= at < packed.rows()
    and row.is_valid(packed.columns)
    and identical(row.default, packed.defaults[at])
    and (every entry in row.entries {
      not equal(entry.value, row.default)
        and identical(packed.get(at, entry.column), some(entry.value))
    })
    and every column in 0..packed.columns {
      has_column(row.entries, column)
        or (packed.get(at, column) is some(found) and stands_for(row.default, found, equal))
    }
}
