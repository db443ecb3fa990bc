// Finds the rows that have the same entries, and gives them one set of slots.

part proofs/sharing

import ./compact { CompactTable, has_entries, has_slot, share_slots }
import ./defaults { Row }
import ./input { Entry, has_column, is_equivalence, is_ordered }
import ./packed { max_rows, no_owner }
import ./placement

// Gives the rows that are alike one set of slots, which has the values of the topmost.
internal fn lay_out_shared<T: Owned + Copy>(
  take rows: List<Row<T>>,
  columns: Size,
  blank: T,
  equal: pure fn(T, T) -> Bool,
) -> CompactTable<T> {
  require rows.size <= max_rows
  proved require every row in rows { row.is_valid(columns) }
  claim never panics
  claim result.rows() == old rows.size and result.columns == columns
  claim every at, row in old rows { identical(result.defaults[at], row.default) }

  // Sharing changes no cell.
  claim if is_equivalence(equal) {
    every at, row in old rows {
      every entry in row.entries {
        result.get(at, entry.column) is some(found) and equal(entry.value, found)
      }
    }
  }

  claim if is_equivalence(equal) {
    every at, row in old rows {
      every column in 0..columns {
        has_column(row.entries, column) or identical(result.get(at, column), some(row.default))
      }
    }
  }

  spec has_only_entries = every row in old rows {
    every entry in row.entries { not equal(entry.value, row.default) }
  }

  claim if is_equivalence(equal) and has_only_entries { is_fully_shared(result, equal) }

  claim every slot, set in result.slot_sets {
    set == no_owner
      or (0 <= set < old rows.size
        and result.row_sets[set] == set
        and any entry in (old rows)[set].entries {
          entry.column == slot - result.offsets[set] and identical(entry.value, result.values[slot])
        })
  }

  claim result.values.size <= old rows.size * columns and result.slot_sets.last() != no_owner

  tops = topmost_alike(rows, equal)
  prove if is_equivalence(equal) {
    every a in 0..rows.size {
      every b in 0..rows.size {
        if agree(rows, a, b, rows[a].entries.size, equal) { tops[a] == tops[b] }
      }
    }
  }

  laid_out = lay_out_sets(rows, tops, columns, blank)
  prove if is_equivalence(equal) and has_only_entries { is_fully_shared(laid_out, equal) } by {
    alike_rows_are_fully_shared(laid_out, old rows, tops, equal)
  }

  laid_out
}

// Places the entries of each row that's its own top, and has the other rows use their top's slots.
internal fn lay_out_sets<T: Owned + Copy>(
  take rows: List<Row<T>>,
  tops: [Size],
  columns: Size,
  blank: T,
) -> CompactTable<T> {
  require rows.size <= max_rows, tops.size == rows.size
  proved require every row in rows { row.is_valid(columns) }
  proved require every row, top in tops { top <= row }
  claim never panics
  claim result.rows() == old rows.size and result.columns == columns
  claim every at, row in old rows { identical(result.defaults[at], row.default) }
  claim every row, top in tops { result.row_sets[row] == top }
  claim every row, top in tops {
    if tops[top] == top {
      share_slots(result, row, top) and has_entries(result, row, (old rows)[top].entries)
    }
  }

  claim every slot, set in result.slot_sets {
    set == no_owner
      or (0 <= set < old rows.size
        and result.row_sets[set] == set
        and any entry in (old rows)[set].entries {
          entry.column == slot - result.offsets[set] and identical(entry.value, result.values[slot])
        })
  }

  claim result.values.size <= old rows.size * columns and result.slot_sets.last() != no_owner

  // A row that shares another's slots is placed as an empty one, and then takes that one's offset.
  for row, top in tops {
    invariant every at in 0..rows.size {
      identical(rows[at].default, (old rows)[at].default)
        and if at < row and tops[at] != at {
          rows[at].entries.is_empty()
        } else {
          identical(rows[at].entries, (old rows)[at].entries)
        }
    }

    if top != row { rows[row].entries.clear() }
  }

  offsets = placement.choose_offsets(rows, proof_only(columns))
  placed = placement.lay_out(rows, offsets, columns, blank)
  CompactTable {
    columns,
    defaults: take placed.defaults,
    offsets: tops.map(top => placed.offsets[top]),
    row_sets: tops.map(top => i32(top)),
    slot_sets: take placed.owners,
    values: take placed.values,
  }
}

// Values can't be hashed or sorted, and comparing every pair of rows in full would be slow. So the
// rows that have the same columns form a tree. The key `(top, at)` leads to the rows that agree
// with row `top` on their first `at` entries, and are each the topmost to have some other value
// next.
type Forks = Map<(Size, Size), List<Size>>

// Returns, for each row, the topmost one that has equal entries in the same columns.
fn topmost_alike<T: Owned>(rows: [Row<T>], equal: pure fn(T, T) -> Bool) -> List<Size> {
  require rows.size <= max_rows
  claim never panics
  claim result.size == rows.size
  claim every row, top in result { top <= row and have_same_columns(rows, top, row) }
  claim if is_equivalence(equal) {
    every row, top in result { is_top_for(rows, top, row, rows[row].entries.size, equal) }
  }

  var roots = Map<List<Size>, Size>(), forks: Forks = Map(), tops = List<Size>()
  for row in 0..rows.size {
    invariant tops.size == row and roots.size <= row
    invariant every done, top in tops { top <= done and have_same_columns(rows, top, done) }
    invariant every columns, root in roots {
      root < row and columns == columns_of(rows[root].entries) and is_topmost(rows, root, 0, equal)
    }

    invariant every done in 0..row { roots.has(columns_of(rows[done].entries)) }
    invariant are_in_bounds(forks, rows, row)
    invariant if is_equivalence(equal) { are_sound(forks, rows, equal) }
    invariant if is_equivalence(equal) { are_complete(forks, rows, row, equal) }
    invariant if is_equivalence(equal) {
      every done, top in tops { is_top_for(rows, top, done, rows[done].entries.size, equal) }
    }

    root = roots.get_or_insert(columns_of(rows[row].entries), row)
    tops.push(if root == row { row } else { find_or_add(edit forks, rows, root, row, equal) })
  }

  tops
}

fn columns_of<T: Owned>(entries: [Entry<T>]) -> List<Size> {
  claim result.size == entries.size
  claim every at, entry in entries { result[at] == entry.column }

  entries.map(entry => entry.column)
}

// Follows a row's values from the root of its tree. If no row above it has them all, it's added.
fn find_or_add<T: Owned>(
  edit forks: Forks,
  rows: [Row<T>],
  root: Size,
  row: Size,
  equal: pure fn(T, T) -> Bool,
) -> Size {
  proved require root < row < rows.size, have_same_columns(rows, root, row)
  proved require are_in_bounds(forks, rows, row)
  spec is_tree = is_equivalence(equal)
    and is_topmost(rows, root, 0, equal)
    and are_sound(old forks, rows, equal)
    and are_complete(old forks, rows, row, equal)

  claim never panics
  claim result <= row and have_same_columns(rows, result, row)
  claim are_in_bounds(forks, rows, row + 1)
  claim if is_tree { is_top_for(rows, result, row, rows[row].entries.size, equal) }
  claim if is_tree { are_sound(forks, rows, equal) }
  claim if is_tree { are_complete(forks, rows, row + 1, equal) }

  var top = root
  for at, entry in rows[row].entries {
    invariant top < row and have_same_columns(rows, top, row)
    invariant identical(forks, old forks)
    invariant if is_tree { is_top_for(rows, top, row, at, equal) }

    if equal(entry.value, rows[top].entries[at].value) { continue }

    edit others = forks.get_or_insert((top, at), [])
    top = others.first_where(other => equal(entry.value, rows[other].entries[at].value)) else {
      prove if is_tree { is_fork(rows, top, at, row, equal) } by {
        prove every above in 0..row { not agree(rows, above, row, at + 1, equal) } by {
          agreeing_row_has_fork(rows, top, at, row, above, equal)
        }
      }

      proof forks_once(rows, top, at, row, equal)
      others.push(row)
      return row
    }
  }

  top
}

// Whether two rows differ from their defaults in the same columns, and have equal values there.
pub spec fn have_same_entries<T: Owned>(
  compact: CompactTable<T>,
  a: Int,
  b: Int,
  equal: pure fn(T, T) -> Bool,
) -> Bool {
  require 0 <= a < compact.rows(), 0 <= b < compact.rows()

  every column in 0..compact.columns {
    compact.get(a, column) is some(x)
      and compact.get(b, column) is some(y)
      and if equal(x, compact.defaults[a]) {
        equal(y, compact.defaults[b])
      } else {
        not equal(y, compact.defaults[b]) and equal(x, y)
      }
  }
}

pub spec fn have_equal_entries<T: Owned>(
  a: [Entry<T>],
  b: [Entry<T>],
  equal: pure fn(T, T) -> Bool,
) -> Bool {
  a.size == b.size and every at in 0..a.size {
    a[at].column == b[at].column and equal(a[at].value, b[at].value)
  }
}

// Whether two rows have slots for the same columns, with equal values in them.
pub spec fn have_equal_slots<T: Owned>(
  compact: CompactTable<T>,
  a: Int,
  b: Int,
  equal: pure fn(T, T) -> Bool,
) -> Bool {
  every column in 0..compact.columns {
    if has_slot(compact, a, column) {
      has_slot(compact, b, column)
        and equal(
          compact.values[compact.offsets[a] + column],
          compact.values[compact.offsets[b] + column],
        )
    } else {
      not has_slot(compact, b, column)
    }
  }
}

pub spec fn has_no_slot_for_default<T: Owned>(
  compact: CompactTable<T>,
  equal: pure fn(T, T) -> Bool,
) -> Bool {
  every row in 0..compact.rows() {
    every column in 0..compact.columns {
      if has_slot(compact, row, column) {
        not equal(compact.values[compact.offsets[row] + column], compact.defaults[row])
      }
    }
  }
}

// Whether slots are only spent on entries, and rows with the same entries share theirs.
pub spec fn is_fully_shared<T: Owned>(
  compact: CompactTable<T>,
  equal: pure fn(T, T) -> Bool,
) -> Bool {
  has_no_slot_for_default(compact, equal) and every a in 0..compact.rows() {
    every b in 0..compact.rows() {
      if have_same_entries(compact, a, b, equal) { share_slots(compact, a, b) }
    }
  }
}
