// Turns a compact table back into rows. It finds just what lookups would, and trusts nothing else
// about the arrays, which may be damaged or written by hand. It never compares values.

import ./compact { CompactTable, has_entries, share_slots }
import ./defaults { Row }
import ./input { Entry }
import ./packed { Offset, max_rows }

// Returns, for each row, the topmost one that uses the same slots. Row `apart` is left by itself.
internal fn tops_of<T: Owned>(compact: CompactTable<T>, apart: Size) -> List<Size> {
  require compact.rows() <= max_rows
  claim never panics
  claim result.size == compact.rows()
  claim every row, top in result {
    top <= row and (top == apart) == (row == apart) and share_slots(compact, top, row)
  }

  claim every a in 0..result.size {
    every b in 0..result.size {
      if a != apart and b != apart and share_slots(compact, a, b) { result[a] == result[b] }
    }
  }

  var firsts = Map<(i32, Offset), Size>(), tops = List<Size>()
  for row in 0..compact.rows() {
    invariant tops.size == row and firsts.size <= row
    invariant every key, first in firsts {
      first < row and first != apart and key == (compact.row_sets[first], compact.offsets[first])
    }

    invariant every done, top in tops {
      top <= done
        and if done == apart {
          top == done
        } else {
          firsts.get((compact.row_sets[done], compact.offsets[done])) == top
        }
    }

    key = (compact.row_sets[row], compact.offsets[row])
    tops.push(if row == apart { row } else { firsts.get_or_insert(key, row) })
  }

  tops
}

// Returns each row's default. Only a row that's its own top is given its entries, so those that
// many rows share are copied once.
internal fn rows_of<T: Owned + Copy>(compact: CompactTable<T>, tops: [Size]) -> List<Row<T>> {
  require tops.size == compact.rows()
  claim never panics
  claim result.size == compact.rows()
  claim every at, row in result {
    row.is_valid(compact.columns)
      and identical(row.default, compact.defaults[at])
      and (tops[at] != at or has_entries(compact, at, row.entries))
  }

  // A table may have 2^56 columns, so this goes by the slots, and doesn't look each cell up.
  slots = slots_by_set(compact.slot_sets)
  List.filled_by(compact.rows(), row => {
    if tops[row] == row and slots.get(compact.row_sets[row]) is some(own) {
      row_of(compact, row, own)
    } else {
      Row { default: compact.defaults[row], entries: [] }
    }
  })
}

// Lists each set's slots from left to right. `no_owner` counts as a set, since a lookup would find
// its slots if a damaged row were in it.
fn slots_by_set(slot_sets: [i32]) -> Map<i32, List<Size>> {
  claim every set in slot_sets { result.has(set) }
  claim every set, own in result { are_slots_of(slot_sets, set, own) }

  var slots = Map<i32, List<Size>>()
  for slot, set in slot_sets {
    invariant every done in 0..slot { slots.has(slot_sets[done]) }
    invariant every other, own in slots { are_slots_of(slot_sets[..slot], other, own) }

    slots.get_or_insert(set, []).push(slot)
  }

  slots
}

// Takes the slots of the row's set. Packing puts them all within the row's columns, but a table
// that's written by hand may have one set for many rows, each at its own offset.
fn row_of<T: Owned + Copy>(compact: CompactTable<T>, row: Size, slots: [Size]) -> Row<T> {
  // If this were a `proved require`, an importer's `must not panic` couldn't clear the index below.
  require row < compact.rows()
  proved require are_slots_of(compact.slot_sets, compact.row_sets[row], slots)
  claim never panics
  claim result.is_valid(compact.columns) and identical(result.default, compact.defaults[row])
  claim has_entries(compact, row, result.entries)

  offset = compact.offsets[row]
  first = slots.partition_point(slot => slot < offset)
  end = slots.partition_point(slot => slot < offset + compact.columns)
  entries =
    slots[first..end].map(slot => Entry { column: slot - offset, value: compact.values[slot] })
  Row { default: compact.defaults[row], entries }
}

// Whether these are all of a set's slots, from left to right.
spec fn are_slots_of(slot_sets: [i32], set: i32, slots: [Size]) -> Bool {
  (every slot in slots { slot < slot_sets.size and slot_sets[slot] == set })
    and (every slot in 0..slot_sets.size { slot_sets[slot] != set or slots.has(slot) })
    and every j in 0..slots.size {
      every i in 0..j { slots[i] < slots[j] }
    }
}
