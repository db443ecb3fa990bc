// Changes a cell of a compact table. Its row may have to leave a set or join one, so the slots
// can't just be written over. The table is turned back into rows, and those are placed again.

part proofs/changing

import ./compact { CompactTable }
import ./defaults { Row }
import ./input { Entry, has_column, is_equivalence, is_ordered, stands_for }
import ./packed { Offset, max_rows, no_owner }
import ./sets { lay_out_sets }
import ./sharing {
  entries_match, has_entries, has_no_slot_for_default, has_no_stray_slot, has_slot, is_fully_shared,
  share_slots, slots_match, slots_match_as_entries_do,
}

// Returns the table with a new value in one cell.
internal fn with_cell<T: Owned + Copy>(
  compact: CompactTable<T>,
  row: Size,
  column: Size,
  value: T,
  blank: T,
  equal: pure fn(T, T) -> Bool,
) -> CompactTable<T> {
  require row < compact.rows() <= max_rows, column < compact.columns
  claim never panics
  claim result.columns == compact.columns and identical(result.defaults, compact.defaults)
  claim others_keep_slots(compact, result, row) and others_still_share(compact, result, row)
  claim row_reads_as_changed(compact, result, row, column, value, equal)
  claim has_slot(result, row, column) == not equal(value, compact.defaults[row])
  claim if is_equivalence(equal) { has_joined_any_like_row(result, row, equal) }
  claim if is_equivalence(equal) and is_fully_shared(compact, equal) {
    is_fully_shared(result, equal)
  }

  claim every at, set in result.row_sets { set <= at and share_slots(result, at, set) }
  claim has_no_stray_slot(result)
  claim result.values.size <= compact.rows() * compact.columns
    and result.slot_sets.last() != no_owner

  // The arrays may be damaged or written by hand, so unpacking finds just what lookups would. It
  // never compares values, so no test can alter another row.
  var tops = tops_of(compact, row)
  var rows = rows_of(compact, tops)

  put(edit rows[row], column, value, equal)
  join_alike(edit rows, edit tops, row, equal)
  spec joined = rows
  changed = lay_out_sets(rows, tops, compact.columns, blank)

  proof joining_shows_in_slots(changed, joined, tops, row, equal)
  proof stays_fully_shared(compact, changed, row, equal)
  changed
}

// Returns, for each row, the topmost one that uses the same slots. Row `apart` is left by itself.
fn tops_of<T: Owned>(compact: CompactTable<T>, apart: Size) -> List<Size> {
  require compact.rows() <= max_rows
  claim never panics
  claim result.size == compact.rows()
  claim every row, top in result {
    top <= row and (top == apart) == (row == apart) and share_slots(compact, top, row)
  }

  claim every a in 0..result.size {
    every b in 0..result.size {
      if a != apart and b != apart and share_slots(compact, a, b) { result[a] == result[b] }
    }
  }

  var firsts = Map<(i32, Offset), Size>(), tops = List<Size>()
  for row in 0..compact.rows() {
    invariant tops.size == row and firsts.size <= row
    invariant every key, first in firsts {
      first < row and first != apart and key == (compact.row_sets[first], compact.offsets[first])
    }

    invariant every done, top in tops {
      top <= done
        and if done == apart {
          top == done
        } else {
          firsts.get((compact.row_sets[done], compact.offsets[done])) == top
        }
    }

    key = (compact.row_sets[row], compact.offsets[row])
    tops.push(if row == apart { row } else { firsts.get_or_insert(key, row) })
  }

  tops
}

// Returns each row's default. Only a row that's its own top is given its entries, so those that
// many rows share are copied once.
fn rows_of<T: Owned + Copy>(compact: CompactTable<T>, tops: [Size]) -> List<Row<T>> {
  require tops.size == compact.rows()
  claim never panics
  claim result.size == compact.rows()
  claim every at, row in result {
    row.is_valid(compact.columns)
      and identical(row.default, compact.defaults[at])
      and (tops[at] != at or has_entries(compact, at, row.entries))
  }

  // A table may have 2^56 columns, so this goes by the slots, and doesn't look each cell up.
  slots = slots_by_set(compact.slot_sets)
  List.filled_by(compact.rows(), row => {
    if tops[row] == row and slots.get(compact.row_sets[row]) is some(own) {
      row_of(compact, row, own)
    } else {
      Row { default: compact.defaults[row], entries: [] }
    }
  })
}

// Lists each set's slots from left to right. `no_owner` counts as a set, since a lookup would find
// its slots if a damaged row were in it.
fn slots_by_set(slot_sets: [i32]) -> Map<i32, List<Size>> {
  claim every set in slot_sets { result.has(set) }
  claim every set, own in result { are_slots_of(slot_sets, set, own) }

  var slots = Map<i32, List<Size>>()
  for slot, set in slot_sets {
    invariant every done in 0..slot { slots.has(slot_sets[done]) }
    invariant every other, own in slots { are_slots_of(slot_sets[..slot], other, own) }

    slots.get_or_insert(set, []).push(slot)
  }

  slots
}

// Takes the slots of the row's set. Packing puts them all within the row's columns, but a table
// that's written by hand may have one set for many rows, each at its own offset.
fn row_of<T: Owned + Copy>(compact: CompactTable<T>, row: Size, slots: [Size]) -> Row<T> {
  // If this were a `proved require`, an importer's `must not panic` couldn't clear the index below.
  require row < compact.rows()
  proved require are_slots_of(compact.slot_sets, compact.row_sets[row], slots)
  claim never panics
  claim result.is_valid(compact.columns) and identical(result.default, compact.defaults[row])
  claim has_entries(compact, row, result.entries)

  offset = compact.offsets[row]
  first = slots.partition_point(slot => slot < offset)
  end = slots.partition_point(slot => slot < offset + compact.columns)
  entries =
    slots[first..end].map(slot => Entry { column: slot - offset, value: compact.values[slot] })
  Row { default: compact.defaults[row], entries }
}

// Gives a column a new value, which only has an entry if it isn't equal to the default.
fn put<T: Owned + Copy>(edit row: Row<T>, column: Size, value: T, equal: pure fn(T, T) -> Bool) {
  proved require is_ordered(row.entries)
  claim never panics
  claim is_ordered(row.entries) and identical(row.default, (old row).default)
  claim has_column(row.entries, column) == not equal(value, row.default)
  claim every entry in (old row).entries {
    entry.column == column or any kept in row.entries { identical(kept, entry) }
  }

  claim every entry in row.entries {
    if entry.column == column {
      identical(entry.value, value)
    } else {
      any source in (old row).entries { identical(source, entry) }
    }
  }

  row.entries.retain(entry => entry.column != column)
  if equal(value, row.default) { return }
  at = row.entries.partition_point(entry => entry.column < column)
  row.entries.insert(at, Entry { column, value })
}

// Has a row that's in a set by itself join the topmost other row that has equal entries, if there
// is one. That row supplies the values, wherever it is, so that no other row's cells change.
fn join_alike<T: Owned + Copy>(
  edit rows: List<Row<T>>,
  edit tops: List<Size>,
  row: Size,
  equal: pure fn(T, T) -> Bool,
) {
  require tops.size == rows.size, row < rows.size
  proved require are_tops(tops), every at, top in tops { (top == row) == (at == row) }
  spec own = (old rows)[row].entries

  claim never panics
  claim rows.size == old rows.size and tops.size == old tops.size and are_tops(tops)
  claim every at, was in old rows {
    identical(rows[at].default, was.default)
      and any source in old rows { identical(rows[at].entries, source.entries) }
  }

  // The other rows keep their very entries, and share as they did.
  claim every at, was in old tops {
    at == row or identical(rows[tops[at]].entries, (old rows)[was].entries)
  }

  claim every a in 0..tops.size {
    every b in 0..tops.size {
      if (old tops)[a] == (old tops)[b] { tops[a] == tops[b] }
    }
  }

  claim identical(own, rows[tops[row]].entries)
    or entries_match(own, rows[tops[row]].entries, equal)
  claim every at, was in old tops {
    if at != row and entries_match(own, (old rows)[was].entries, equal) {
      any other in 0..=at { other != row and tops[other] == tops[row] }
    }
  }

  for other in 0..rows.size {
    if other == row or tops[other] != other { continue }
    if are_alike(rows[row].entries, rows[other].entries, equal) {
      rows[row].entries = rows[other].entries
      tops = tops.map(top => if top == row or top == other { min(row, other) } else { top })
      return
    }
  }
}

fn are_alike<T: Owned>(a: [Entry<T>], b: [Entry<T>], equal: pure fn(T, T) -> Bool) -> Bool {
  claim never panics
  claim result == entries_match(a, b, equal)

  if a.size != b.size { return false }
  for at, entry in a {
    if entry.column != b[at].column or not equal(entry.value, b[at].value) { return false }
  }

  true
}

// Whether these are all of a set's slots, from left to right.
spec fn are_slots_of(slot_sets: [i32], set: i32, slots: [Size]) -> Bool {
  (every slot in slots { slot < slot_sets.size and slot_sets[slot] == set })
    and (every slot in 0..slot_sets.size { slot_sets[slot] != set or slots.has(slot) })
    and every j in 0..slots.size {
      every i in 0..j { slots[i] < slots[j] }
    }
}

// Whether each row's top is the topmost row that has that top.
spec fn are_tops(tops: [Size]) -> Bool {
  every row, top in tops { top <= row and tops[top] == top }
}

// Whether the cell reads as the value, and the rest of its row as it did, or as equal values.
pub spec fn row_reads_as_changed<T: Owned>(
  before: CompactTable<T>,
  after: CompactTable<T>,
  row: Int,
  column: Int,
  value: T,
  equal: pure fn(T, T) -> Bool,
) -> Bool {
  (after.get(row, column) is some(found) and stands_for(found, value, equal))
    and every other in 0..before.columns {
      other == column
        or (before.get(row, other) is some(was)
          and after.get(row, other) is some(now)
          and stands_for(now, was, equal))
    }
}

// Whether each row but this one has slots for the same columns in both tables, with the very same
// values.
spec fn others_keep_slots<T: Owned>(
  before: CompactTable<T>,
  after: CompactTable<T>,
  row: Int,
) -> Bool {
  every other in 0..before.rows() {
    other == row or every column in 0..before.columns {
      if has_slot(before, other, column) {
        has_slot(after, other, column)
          and identical(
            before.values[before.offsets[other] + column],
            after.values[after.offsets[other] + column],
          )
      } else {
        not has_slot(after, other, column)
      }
    }
  }
}

// Whether any two rows that shared their slots still do, leaving this one aside.
pub spec fn others_still_share<T: Owned>(
  before: CompactTable<T>,
  after: CompactTable<T>,
  row: Int,
) -> Bool {
  every a in 0..before.rows() {
    every b in 0..before.rows() {
      if a != row and b != row and share_slots(before, a, b) { share_slots(after, a, b) }
    }
  }
}

// Whether, for each other row that's like this one, it shares with that row or with one above it.
pub spec fn has_joined_any_like_row<T: Owned>(
  compact: CompactTable<T>,
  row: Int,
  equal: pure fn(T, T) -> Bool,
) -> Bool {
  every alike in 0..compact.rows() {
    if alike != row and slots_match(compact, row, alike, equal) {
      any other in 0..=alike { other != row and share_slots(compact, row, other) }
    }
  }
}
