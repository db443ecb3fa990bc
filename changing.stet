// Changes a cell of a compact table, by turning the table back into rows and placing those again.
//
// Unpacking finds just what lookups would, and trusts nothing else about the arrays, which may be
// damaged or written by hand. It never compares values.

part proofs/changing

import ./compact { CompactTable }
import ./defaults { Row }
import ./input { Entry, has_column, is_equivalence, is_ordered }
import ./packed { Offset, max_rows }
import ./sharing {
  has_entries, has_no_slot_for_default, has_slot, entries_match, slots_match, is_fully_shared,
  share_slots,
}

// Returns, for each row, the topmost one that uses the same slots. Row `apart` is left by itself.
internal fn tops_of<T: Owned>(compact: CompactTable<T>, apart: Size) -> List<Size> {
  require compact.rows() <= max_rows
  claim never panics
  claim result.size == compact.rows()
  claim every row, top in result {
    top <= row and (top == apart) == (row == apart) and share_slots(compact, top, row)
  }

  claim every a in 0..result.size {
    every b in 0..result.size {
      if a != apart and b != apart and share_slots(compact, a, b) { result[a] == result[b] }
    }
  }

  var firsts = Map<(i32, Offset), Size>(), tops = List<Size>()
  for row in 0..compact.rows() {
    invariant tops.size == row and firsts.size <= row
    invariant every key, first in firsts {
      first < row and first != apart and key == (compact.row_sets[first], compact.offsets[first])
    }

    invariant every done, top in tops {
      top <= done
        and if done == apart {
          top == done
        } else {
          firsts.get((compact.row_sets[done], compact.offsets[done])) == top
        }
    }

    key = (compact.row_sets[row], compact.offsets[row])
    tops.push(if row == apart { row } else { firsts.get_or_insert(key, row) })
  }

  tops
}

// Returns each row's default. Only a row that's its own top is given its entries, so those that
// many rows share are copied once.
internal fn rows_of<T: Owned + Copy>(compact: CompactTable<T>, tops: [Size]) -> List<Row<T>> {
  require tops.size == compact.rows()
  claim never panics
  claim result.size == compact.rows()
  claim every at, row in result {
    row.is_valid(compact.columns)
      and identical(row.default, compact.defaults[at])
      and (tops[at] != at or has_entries(compact, at, row.entries))
  }

  // A table may have 2^56 columns, so this goes by the slots, and doesn't look each cell up.
  slots = slots_by_set(compact.slot_sets)
  List.filled_by(compact.rows(), row => {
    if tops[row] == row and slots.get(compact.row_sets[row]) is some(own) {
      row_of(compact, row, own)
    } else {
      Row { default: compact.defaults[row], entries: [] }
    }
  })
}

// Lists each set's slots from left to right. `no_owner` counts as a set, since a lookup would find
// its slots if a damaged row were in it.
fn slots_by_set(slot_sets: [i32]) -> Map<i32, List<Size>> {
  claim every set in slot_sets { result.has(set) }
  claim every set, own in result { are_slots_of(slot_sets, set, own) }

  var slots = Map<i32, List<Size>>()
  for slot, set in slot_sets {
    invariant every done in 0..slot { slots.has(slot_sets[done]) }
    invariant every other, own in slots { are_slots_of(slot_sets[..slot], other, own) }

    slots.get_or_insert(set, []).push(slot)
  }

  slots
}

// Takes the slots of the row's set. Packing puts them all within the row's columns, but a table
// that's written by hand may have one set for many rows, each at its own offset.
fn row_of<T: Owned + Copy>(compact: CompactTable<T>, row: Size, slots: [Size]) -> Row<T> {
  // If this were a `proved require`, an importer's `must not panic` couldn't clear the index below.
  require row < compact.rows()
  proved require are_slots_of(compact.slot_sets, compact.row_sets[row], slots)
  claim never panics
  claim result.is_valid(compact.columns) and identical(result.default, compact.defaults[row])
  claim has_entries(compact, row, result.entries)

  offset = compact.offsets[row]
  first = slots.partition_point(slot => slot < offset)
  end = slots.partition_point(slot => slot < offset + compact.columns)
  entries =
    slots[first..end].map(slot => Entry { column: slot - offset, value: compact.values[slot] })
  Row { default: compact.defaults[row], entries }
}

// Gives a column a new value, which only has an entry if it isn't equal to the default.
internal fn put<T: Owned + Copy>(
  edit row: Row<T>,
  column: Size,
  value: T,
  equal: pure fn(T, T) -> Bool,
) {
  proved require is_ordered(row.entries)
  claim never panics
  claim is_ordered(row.entries) and identical(row.default, (old row).default)
  claim has_column(row.entries, column) == not equal(value, row.default)
  claim every entry in (old row).entries {
    entry.column == column or any kept in row.entries { identical(kept, entry) }
  }

  claim every entry in row.entries {
    if entry.column == column {
      identical(entry.value, value)
    } else {
      any source in (old row).entries { identical(source, entry) }
    }
  }

  row.entries.retain(entry => entry.column != column)
  if equal(value, row.default) { return }
  at = row.entries.partition_point(entry => entry.column < column)
  row.entries.insert(at, Entry { column, value })
}

// Has a row that's in a set by itself join the topmost other row that has equal entries, if there
// is one. That row supplies the values, wherever it is, so that no other row's cells change.
internal fn join_alike<T: Owned + Copy>(
  edit rows: List<Row<T>>,
  edit tops: List<Size>,
  row: Size,
  equal: pure fn(T, T) -> Bool,
) {
  require tops.size == rows.size, row < rows.size
  proved require are_tops(tops), every at, top in tops { (top == row) == (at == row) }
  spec own = (old rows)[row].entries

  claim never panics
  claim rows.size == old rows.size and tops.size == old tops.size and are_tops(tops)
  claim every at, was in old rows {
    identical(rows[at].default, was.default)
      and any source in old rows { identical(rows[at].entries, source.entries) }
  }

  // The other rows keep their very entries, and share as they did.
  claim every at, was in old tops {
    at == row or identical(rows[tops[at]].entries, (old rows)[was].entries)
  }

  claim every a in 0..tops.size {
    every b in 0..tops.size {
      if (old tops)[a] == (old tops)[b] { tops[a] == tops[b] }
    }
  }

  claim identical(own, rows[tops[row]].entries)
    or entries_match(own, rows[tops[row]].entries, equal)
  claim every at, was in old tops {
    if at != row and entries_match(own, (old rows)[was].entries, equal) {
      any other in 0..=at { other != row and tops[other] == tops[row] }
    }
  }

  for other in 0..rows.size {
    if other == row or tops[other] != other { continue }
    if are_alike(rows[row].entries, rows[other].entries, equal) {
      rows[row].entries = rows[other].entries
      tops = tops.map(top => if top == row or top == other { min(row, other) } else { top })
      return
    }
  }
}

fn are_alike<T: Owned>(a: [Entry<T>], b: [Entry<T>], equal: pure fn(T, T) -> Bool) -> Bool {
  claim never panics
  claim result == entries_match(a, b, equal)

  if a.size != b.size { return false }
  for at, entry in a {
    if entry.column != b[at].column or not equal(entry.value, b[at].value) { return false }
  }

  true
}

// Whether these are all of a set's slots, from left to right.
spec fn are_slots_of(slot_sets: [i32], set: i32, slots: [Size]) -> Bool {
  (every slot in slots { slot < slot_sets.size and slot_sets[slot] == set })
    and (every slot in 0..slot_sets.size { slot_sets[slot] != set or slots.has(slot) })
    and every j in 0..slots.size {
      every i in 0..j { slots[i] < slots[j] }
    }
}

// Whether each row's top is the topmost row that has that top.
pub spec fn are_tops(tops: [Size]) -> Bool {
  every row, top in tops { top <= row and tops[top] == top }
}

// Whether a row has slots for the same columns in both tables, with the very same values.
pub spec fn keeps_slots<T: Owned>(
  before: CompactTable<T>,
  after: CompactTable<T>,
  row: Int,
) -> Bool {
  every column in 0..before.columns {
    if has_slot(before, row, column) {
      has_slot(after, row, column)
        and identical(
          before.values[before.offsets[row] + column],
          after.values[after.offsets[row] + column],
        )
    } else {
      not has_slot(after, row, column)
    }
  }
}
