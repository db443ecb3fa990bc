// Finds the rows that have the same entries, and gives them one set of slots.

import ./compact { CompactTable }
import ./defaults { Row }
import ./placement

// Places each set of entries once, as its topmost row, and points the other rows at it.
internal fn lay_out_shared<T: Owned + Copy>(
  take rows: List<Row<T>>,
  columns: Size,
  blank: T,
  equal: pure fn(T, T) -> Bool,
) -> CompactTable<T> {
  tops = topmost_alike(rows, equal)
  for row, top in tops {
    if top != row { rows[row].entries.clear() }
  }

  offsets = placement.choose_offsets(rows, proof_only(columns))
  placed = placement.lay_out(rows, offsets, columns, blank)
  CompactTable {
    columns,
    defaults: take placed.defaults,
    offsets: tops.map(top => placed.offsets[top]),
    row_sets: tops.map(top => i32(top)),
    slot_sets: take placed.owners,
    values: take placed.values,
  }
}

// Values can't be hashed or sorted, and comparing every pair of rows in full would be slow. So the
// rows that have the same columns form a tree. The key `(top, at)` leads to the rows that agree
// with row `top` on their first `at` entries, and are each the topmost to have some other value
// next.
type Forks = Map<(Size, Size), List<Size>>

// Returns, for each row, the topmost one that has equal entries in the same columns.
fn topmost_alike<T: Owned>(rows: [Row<T>], equal: pure fn(T, T) -> Bool) -> List<Size> {
  var roots = Map<List<Size>, Size>(), forks: Forks = Map(), tops = List<Size>()
  for row in 0..rows.size {
    root = roots.get_or_insert(rows[row].entries.map(entry => entry.column), row)
    tops.push(if root == row { row } else { find_or_add(edit forks, rows, root, row, equal) })
  }

  tops
}

// Follows a row's values from the root of its tree. If no row above it has them all, it's added.
fn find_or_add<T: Owned>(
  edit forks: Forks,
  rows: [Row<T>],
  root: Size,
  row: Size,
  equal: pure fn(T, T) -> Bool,
) -> Size {
  var top = root
  for at, entry in rows[row].entries {
    if equal(entry.value, rows[top].entries[at].value) { continue }

    edit others = forks.get_or_insert((top, at), [])
    top = others.first_where(other => equal(entry.value, rows[other].entries[at].value)) else {
      others.push(row)
      return row
    }
  }

  top
}
