// Packs a sparse two-dimensional table into flat arrays by row displacement.
//
// Each row's commonest value becomes its default, and its other entries slide into the gaps of one
// array that all the rows share. Looking up a cell takes constant time.
//
// `pack_compact` saves more slots, by letting some values spread and rows share their entries.
// `change_cell` patches such a table, without the cells that it came from.

pub module

import ./changing { has_joined_any_like_row, others_still_share, row_reads_as_changed }
import ./compact
import ./defaults { is_commonest }
import ./input { has_fault, has_no_fault, is_consistent, is_equivalence, is_listed, stands_for }
import ./packed
import ./placement { can_move_left, cells_of }
import ./sets
import ./sharing { has_no_stray_slot, has_slot, is_fully_shared, share_slots }

pub type Cell<T: Owned> = input.Cell<T>
pub type Table<T: Owned> = packed.Table<T>
pub type CompactTable<T: Owned> = compact.CompactTable<T>
pub type Offset = packed.Offset
pub type PackError = input.PackError
pub type Position = input.Position

// What a Table's `owners`, or a CompactTable's `slot_sets`, has for a slot that no row uses.
pub const no_owner: i32 = packed.no_owner

// Packs a table that has the given cells, in any order, and `blank` in all the others.
//
// `equal` says whether one value can stand in for another, so a lookup may give any value that it
// calls equal to the cell's. It should be reflexive, symmetric and transitive. A cell may be given
// more than once if its values are equal.
pub fn pack<T: Owned + Copy>(
  rows: Int,
  columns: Int,
  cells: [Cell<T>],
  blank: T,
  equal: pure fn(T, T) -> Bool,
) -> Table<T> fails PackError {
  claim never panics
  claim terminates
  claim if succeeds { result.rows() == rows and result.columns == columns }

  // Each listed cell reads back, and each of the others reads as the blank.
  claim if succeeds and is_consistent(equal) {
    every cell in cells {
      result.get(cell.row, cell.column) is some(found) and stands_for(found, cell.value, equal)
    }
  }

  claim if succeeds {
    every row in 0..rows {
      every column in 0..columns {
        is_listed(cells, row, column)
          or (result.get(row, column) is some(found) and stands_for(found, blank, equal))
      }
    }
  }

  // A row's default is its commonest value. A slot is only spent on a cell that has another.
  claim if succeeds and is_equivalence(equal) {
    every row in 0..rows {
      is_commonest(cells_of(result, row), result.defaults[row], equal)
    }
  }

  claim if succeeds and is_equivalence(equal) {
    every slot, owner in result.owners {
      owner == no_owner
        or (0 <= owner < rows
          and 0 <= slot - result.offsets[owner] < columns
          and not equal(result.values[slot], result.defaults[owner]))
    }
  }

  // The arrays are never larger than the table. They end at a slot that's used, and no row has
  // passed over a gap that would fit it.
  claim if succeeds {
    result.values.size <= rows * columns and result.owners.last() != no_owner
  }

  claim if succeeds {
    every slot, owner in result.owners {
      if owner == no_owner {
        identical(result.values[slot], blank)
      } else {
        every distance in 1..=slot { not can_move_left(result.owners, owner, distance) }
      }
    }
  }

  // It reports each fault, and only fails for one that's really there.
  claim if succeeds { has_no_fault(rows, columns, cells, equal) }
  claim if fails fault { has_fault(rows, columns, cells, equal, fault) }

  listed_rows = input.into_rows(rows, columns, cells, equal)
  reduced = defaults.with_defaults(listed_rows, columns, blank, equal)
  offsets = placement.choose_offsets(reduced, proof_only(columns))
  laid_out = placement.lay_out(reduced, offsets, columns, blank)
  prove every slot, owner in laid_out.owners {
    every distance in 1..=slot {
      if owner != no_owner { not can_move_left(laid_out.owners, owner, distance) }
    }
  } by {
    placement.leftmost_row_cant_move(laid_out, reduced, owner, distance)
  }

  prove every row in 0..rows {
    if is_equivalence(equal) {
      is_commonest(cells_of(laid_out, row), laid_out.defaults[row], equal)
    }
  } by {
    defaults.best_default_is_commonest(reduced[row], cells_of(laid_out, row), equal)
  }

  laid_out
}

// Packs a table as a parser generator does. It takes what `pack` takes, and fails as that does.
//
// A listed cell never changes, even if it's listed as the blank. Any other reads as its row's
// default if `may_spread` allows that value, and otherwise as the blank. `may_spread` should agree
// on equal values. Rows that have the same entries share their slots.
pub fn pack_compact<T: Owned + Copy>(
  rows: Int,
  columns: Int,
  cells: [Cell<T>],
  blank: T,
  equal: pure fn(T, T) -> Bool,
  may_spread: pure fn(T) -> Bool,
) -> CompactTable<T> fails PackError {
  claim never panics
  claim terminates
  claim if succeeds { result.rows() == rows and result.columns == columns }

  // Each listed cell reads back, even if it's a blank.
  claim if succeeds and is_equivalence(equal) {
    every cell in cells {
      result.get(cell.row, cell.column) is some(found) and equal(cell.value, found)
    }
  }

  // Each of the others reads as its row's default if that may spread, and otherwise as the blank.
  claim if succeeds and is_equivalence(equal) {
    every row in 0..rows {
      every column in 0..columns {
        is_listed(cells, row, column)
          or (result.get(row, column) is some(found)
            and if may_spread(result.defaults[row]) {
              identical(found, result.defaults[row])
            } else {
              equal(blank, found)
            })
      }
    }
  }

  // So nothing spreads into a row that doesn't list it.
  claim if succeeds {
    every row, default in result.defaults {
      identical(default, blank)
        or any cell in cells { cell.row == row and identical(cell.value, default) }
    }
  }

  // Rows with the same entries have one set, and a slot is only spent on an entry of a set.
  claim if succeeds and is_equivalence(equal) { is_fully_shared(result, equal) }
  claim if succeeds { has_no_stray_slot(result) }
  claim if succeeds {
    result.values.size <= rows * columns and result.slot_sets.last() != no_owner
  }

  // It reports each fault, and only fails for one that's really there.
  claim if succeeds { has_no_fault(rows, columns, cells, equal) }
  claim if fails fault { has_fault(rows, columns, cells, equal, fault) }

  listed_rows = input.into_rows(rows, columns, cells, equal)
  reduced = listed_rows.map(listed => {
    defaults.with_compact_default(listed, columns, blank, equal, may_spread)
  })

  // Without this, the proof about unlisted cells is near the prover's limit.
  prove every row in 0..rows {
    every column in 0..columns {
      is_listed(cells, row, column)
        or if may_spread(reduced[row].default) {
          not input.has_column(reduced[row].entries, column)
        } else {
          reduced[row].has_cell(column, blank, equal)
        }
    }
  }

  sets.lay_out_shared(reduced, columns, blank, equal)
}

// Gives one cell of a compact table a new value, which doesn't spread. Every row keeps its default.
// Pass the `blank` and `equal` that the table was packed with.
//
// Whatever the test, every other row reads as the very values that it did. If the row comes to have
// the same entries as another, it shares that one's slots, and takes its values.
//
// If the cell is already equal to the value, nothing changes. Otherwise all the slots are placed
// again.
pub fn change_cell<T: Owned + Copy>(
  edit compact_table: CompactTable<T>,
  row: Int,
  column: Int,
  value: T,
  blank: T,
  equal: pure fn(T, T) -> Bool,
) fails PackError {
  spec before = old compact_table
  spec is_inside = 0 <= row < before.rows() and 0 <= column < before.columns
  spec was_equal = before.get(row, column) is some(found) and equal(value, found)

  claim never panics
  claim terminates
  claim compact_table.columns == before.columns
    and identical(compact_table.defaults, before.defaults)

  // Whatever the test, every other row reads as the very values that it did.
  claim every other_row in 0..before.rows() {
    every other_column in 0..before.columns {
      other_row == row
        or identical(
          compact_table.get(other_row, other_column),
          before.get(other_row, other_column),
        )
    }
  }

  // The cell reads as the new value, and the rest of its row as it did, or as equal values.
  claim if succeeds {
    row_reads_as_changed(before, compact_table, row, column, value, equal)
  }

  // A change that's refused or isn't needed leaves the arrays alone.
  claim if fails or was_equal { identical(compact_table, before) }

  // Other rows that shared still do. If any has the changed row's entries, that row shares with it,
  // or with one above it.
  claim others_still_share(before, compact_table, row)
  claim if succeeds and not was_equal and is_equivalence(equal) {
    has_joined_any_like_row(compact_table, row, equal)
  }

  // What `pack_compact` claims of sharing stays true, as long as the test is the same.
  claim if is_equivalence(equal) and is_fully_shared(before, equal) {
    is_fully_shared(compact_table, equal)
  }

  // A set is numbered by its topmost row, and a slot is only spent on a cell of that row. A cell
  // that's changed to its row's default has none.
  claim if succeeds and not was_equal {
    every at, set in compact_table.row_sets { set <= at and share_slots(compact_table, at, set) }
  }

  claim if succeeds and not was_equal { has_no_stray_slot(compact_table) }
  claim if succeeds and not was_equal {
    has_slot(compact_table, row, column) == not equal(value, before.defaults[row])
  }

  claim if succeeds and not was_equal {
    compact_table.values.size <= before.rows() * before.columns
      and compact_table.slot_sets.last() != no_owner
  }

  // It only fails for a fault that's really there.
  claim succeeds == (is_inside and before.rows() <= 1 << 31)
  claim (fails :bad_dimensions) == (before.rows() > 1 << 31)
  claim fails :bad_dimensions or fails :outside(_) or succeeds
  claim if fails :outside(at) { at.row == row and at.column == column }

  // Packing never gives this many rows, but they can be loaded, and a set's number wouldn't fit.
  if compact_table.rows() > packed.max_rows { fail :bad_dimensions }
  current = compact_table.get(row, column) else fail :outside(Position { row, column })
  if equal(value, current) { return }

  compact_table = changing.with_cell(compact_table, row, column, value, blank, equal)
}
