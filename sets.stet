// Lays rows out as a compact table, with one set of slots for the rows that share.

part proofs/sets

import ./compact { CompactTable }
import ./defaults { Row }
import ./input { has_column, is_equivalence }
import ./like_rows { topmost_alike }
import ./packed { max_rows, no_owner }
import ./placement
import ./sharing {
  entries_match, has_entries, has_no_stray_slot, is_fully_shared, share_slots, slots_match,
  slots_match_as_entries_do,
}

// Gives the rows that are alike one set of slots, which has the values of the topmost.
internal fn lay_out_shared<T: Owned + Copy>(
  take rows: List<Row<T>>,
  columns: Size,
  blank: T,
  equal: pure fn(T, T) -> Bool,
) -> CompactTable<T> {
  require rows.size <= max_rows
  proved require every row in rows { row.is_valid(columns) }
  claim never panics
  claim result.rows() == old rows.size and result.columns == columns
  claim every at, row in old rows { identical(result.defaults[at], row.default) }

  // Sharing changes no cell.
  claim if is_equivalence(equal) {
    every at, row in old rows {
      every entry in row.entries {
        result.get(at, entry.column) is some(found) and equal(entry.value, found)
      }
    }
  }

  claim if is_equivalence(equal) {
    every at, row in old rows {
      every column in 0..columns {
        has_column(row.entries, column) or identical(result.get(at, column), some(row.default))
      }
    }
  }

  spec has_only_entries = every row in old rows {
    every entry in row.entries { not equal(entry.value, row.default) }
  }

  claim if is_equivalence(equal) and has_only_entries { is_fully_shared(result, equal) }

  claim every at, set in result.row_sets {
    if set == at { has_entries(result, at, (old rows)[at].entries) }
  }

  claim has_no_stray_slot(result)
  claim result.values.size <= old rows.size * columns and result.slot_sets.last() != no_owner

  tops = topmost_alike(rows, equal)
  laid_out = lay_out_sets(rows, tops, columns, blank)
  prove if is_equivalence(equal) and has_only_entries { is_fully_shared(laid_out, equal) } by {
    alike_rows_are_fully_shared(laid_out, old rows, tops, equal)
  }

  laid_out
}

// Places the entries of each row that's its own top, and has the other rows use their top's slots.
internal fn lay_out_sets<T: Owned + Copy>(
  take rows: List<Row<T>>,
  tops: [Size],
  columns: Size,
  blank: T,
) -> CompactTable<T> {
  require rows.size <= max_rows, tops.size == rows.size
  proved require every row in rows { row.is_valid(columns) }
  proved require every row, top in tops { top <= row }
  claim never panics
  claim result.rows() == old rows.size and result.columns == columns
  claim every at, row in old rows { identical(result.defaults[at], row.default) }
  claim every row, top in tops { result.row_sets[row] == top }
  claim every row, top in tops {
    if tops[top] == top {
      share_slots(result, row, top) and has_entries(result, row, (old rows)[top].entries)
    }
  }

  claim has_no_stray_slot(result)
  claim result.values.size <= old rows.size * columns and result.slot_sets.last() != no_owner

  // A row that shares another's slots is placed as an empty one, and then takes that one's offset.
  for row, top in tops {
    invariant every at in 0..rows.size {
      identical(rows[at].default, (old rows)[at].default)
        and if at < row and tops[at] != at {
          rows[at].entries.is_empty()
        } else {
          identical(rows[at].entries, (old rows)[at].entries)
        }
    }

    if top != row { rows[row].entries.clear() }
  }

  offsets = placement.choose_offsets(rows, proof_only(columns))
  placed = placement.lay_out(rows, offsets, columns, blank)
  CompactTable {
    columns,
    defaults: take placed.defaults,
    offsets: tops.map(top => placed.offsets[top]),
    row_sets: tops.map(top => i32(top)),
    slot_sets: take placed.owners,
    values: take placed.values,
  }
}
