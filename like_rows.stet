// Finds the rows that have the same entries.

part proofs/like_rows

import ./defaults { Row }
import ./input { Entry, is_equivalence }
import ./packed { max_rows }
import ./sharing { entries_match }

// Values can't be hashed or sorted, and comparing every pair of rows in full would be slow. So the
// rows that have the same columns form a tree. The key `(top, at)` leads to the rows that match
// row `top` in their first `at` entries, and are each the topmost to have some other value
// next.
type Forks = Map<(Size, Size), List<Size>>

// Returns, for each row, the topmost one that has equal entries in the same columns.
internal fn topmost_alike<T: Owned>(rows: [Row<T>], equal: pure fn(T, T) -> Bool) -> List<Size> {
  require rows.size <= max_rows
  claim never panics
  claim result.size == rows.size
  claim every row, top in result { top <= row and have_same_columns(rows, top, row) }
  claim if is_equivalence(equal) {
    every row, top in result { entries_match(rows[top].entries, rows[row].entries, equal) }
  }

  // No top is below its row, so this also makes each the topmost of the rows that match.
  claim if is_equivalence(equal) {
    every a in 0..rows.size {
      every b in 0..rows.size {
        if entries_match(rows[a].entries, rows[b].entries, equal) { result[a] == result[b] }
      }
    }
  }

  var roots = Map<List<Size>, Size>(), forks: Forks = Map(), tops = List<Size>()
  for row in 0..rows.size {
    invariant tops.size == row and roots.size <= row
    invariant every done, top in tops { top <= done and have_same_columns(rows, top, done) }
    invariant every columns, root in roots {
      root < row and columns == columns_of(rows[root].entries) and is_topmost(rows, root, 0, equal)
    }

    invariant every done in 0..row { roots.has(columns_of(rows[done].entries)) }
    invariant are_in_bounds(forks, rows, row)
    invariant if is_equivalence(equal) { are_sound(forks, rows, equal) }
    invariant if is_equivalence(equal) { are_complete(forks, rows, row, equal) }
    invariant if is_equivalence(equal) {
      every done, top in tops { is_top_for(rows, top, done, rows[done].entries.size, equal) }
    }

    root = roots.get_or_insert(columns_of(rows[row].entries), row)
    tops.push(if root == row { row } else { find_or_add(edit forks, rows, root, row, equal) })
  }

  // Without this, the search for a proof is long, and an importer may have to repeat it.
  proof like_rows_have_one_top(rows, tops, equal)
  tops
}

fn columns_of<T: Owned>(entries: [Entry<T>]) -> List<Size> {
  claim result.size == entries.size
  claim every at, entry in entries { result[at] == entry.column }

  entries.map(entry => entry.column)
}

// Follows a row's values from the root of its tree. If no row above it has them all, it's added.
fn find_or_add<T: Owned>(
  edit forks: Forks,
  rows: [Row<T>],
  root: Size,
  row: Size,
  equal: pure fn(T, T) -> Bool,
) -> Size {
  proved require root < row < rows.size, have_same_columns(rows, root, row)
  proved require are_in_bounds(forks, rows, row)
  spec is_tree = is_equivalence(equal)
    and is_topmost(rows, root, 0, equal)
    and are_sound(old forks, rows, equal)
    and are_complete(old forks, rows, row, equal)

  claim never panics
  claim result <= row and have_same_columns(rows, result, row)
  claim are_in_bounds(forks, rows, row + 1)
  claim if is_tree { is_top_for(rows, result, row, rows[row].entries.size, equal) }
  claim if is_tree { are_sound(forks, rows, equal) }
  claim if is_tree { are_complete(forks, rows, row + 1, equal) }

  var top = root
  for at, entry in rows[row].entries {
    invariant top < row and have_same_columns(rows, top, row)
    invariant identical(forks, old forks)
    invariant if is_tree { is_top_for(rows, top, row, at, equal) }

    if equal(entry.value, rows[top].entries[at].value) { continue }

    edit others = forks.get_or_insert((top, at), [])
    top = others.first_where(other => equal(entry.value, rows[other].entries[at].value)) else {
      prove if is_tree { is_fork(rows, top, at, row, equal) } by {
        prove every above in 0..row {
          not first_entries_match(rows, above, row, at + 1, equal)
        } by {
          matching_row_has_fork(rows, top, at, row, above, equal)
        }
      }

      proof forks_once(rows, top, at, row, equal)
      others.push(row)
      return row
    }
  }

  top
}
