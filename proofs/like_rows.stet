// What the tree of rows holds, and lemmas about it.

part of like_rows

spec fn have_same_columns<T: Owned>(rows: [Row<T>], a: Int, b: Int) -> Bool {
  0 <= a < rows.size
    and 0 <= b < rows.size
    and rows[a].entries.size == rows[b].entries.size
    and every at in 0..rows[a].entries.size {
      rows[a].entries[at].column == rows[b].entries[at].column
    }
}

// This is `entries_match` part of the way down the tree. The rows have the same columns, and equal
// values in the first `count` of them.
spec fn first_entries_match<T: Owned>(
  rows: [Row<T>],
  a: Int,
  b: Int,
  count: Int,
  equal: pure fn(T, T) -> Bool,
) -> Bool {
  have_same_columns(rows, a, b)
    and count <= rows[a].entries.size
    and every at in 0..count { equal(rows[a].entries[at].value, rows[b].entries[at].value) }
}

spec fn is_topmost<T: Owned>(
  rows: [Row<T>],
  row: Int,
  count: Int,
  equal: pure fn(T, T) -> Bool,
) -> Bool {
  every above in 0..row { not first_entries_match(rows, above, row, count, equal) }
}

// Whether `top` is the topmost row that matches `row` that far.
spec fn is_top_for<T: Owned>(
  rows: [Row<T>],
  top: Int,
  row: Int,
  count: Int,
  equal: pure fn(T, T) -> Bool,
) -> Bool {
  first_entries_match(rows, top, row, count, equal) and is_topmost(rows, top, count, equal)
}

// Whether `row` is the first to part from `top` with its value at this entry.
spec fn is_fork<T: Owned>(
  rows: [Row<T>],
  top: Int,
  at: Int,
  row: Int,
  equal: pure fn(T, T) -> Bool,
) -> Bool {
  top < row
    and is_top_for(rows, top, row, at, equal)
    and at < rows[row].entries.size
    and is_topmost(rows, row, at + 1, equal)
}

spec fn are_in_bounds<T: Owned>(forks: Forks, rows: [Row<T>], done: Int) -> Bool {
  every key, others in forks {
    every other in others { other < done and have_same_columns(rows, key.0, other) }
  }
}

spec fn are_sound<T: Owned>(forks: Forks, rows: [Row<T>], equal: pure fn(T, T) -> Bool) -> Bool {
  every key, others in forks {
    every other in others { is_fork(rows, key.0, key.1, other, equal) }
  }
}

spec fn are_complete<T: Owned>(
  forks: Forks,
  rows: [Row<T>],
  done: Int,
  equal: pure fn(T, T) -> Bool,
) -> Bool {
  every row: Size {
    every top: Size {
      every at: Size {
        if row < done and is_fork(rows, top, at, row, equal) {
          forks.get((top, at)) is some(others) and others.has(row)
        }
      }
    }
  }
}

// If `row` parts from `top` at this entry, and another goes the same way, there's a fork for that.
proof fn matching_row_has_fork<T: Owned>(
  rows: [Row<T>],
  top: Int,
  at: Int,
  row: Int,
  other: Int,
  equal: pure fn(T, T) -> Bool,
) {
  require is_equivalence(equal), at >= 0, other >= 0, is_top_for(rows, top, row, at, equal)
  require at < rows[row].entries.size,
    not equal(rows[row].entries[at].value, rows[top].entries[at].value)
  claim if first_entries_match(rows, other, row, at + 1, equal) {
    any first in 0..=other {
      is_fork(rows, top, at, first, equal)
        and equal(rows[row].entries[at].value, rows[first].entries[at].value)
    }
  }

  decreases other

  if not first_entries_match(rows, other, row, at + 1, equal) { return }
  if range_list(0, other)
        .first_where(above => first_entries_match(rows, above, other, at + 1, equal))
      is some(above) {
    matching_row_has_fork(rows, top, at, row, above, equal)
  }
}

// A row is added to the tree in only one place.
proof fn forks_once<T: Owned>(
  rows: [Row<T>],
  top: Int,
  at: Int,
  row: Int,
  equal: pure fn(T, T) -> Bool,
) {
  claim every other_top: Size {
    every other_at: Size {
      if is_equivalence(equal)
          and is_fork(rows, top, at, row, equal)
          and is_fork(rows, other_top, other_at, row, equal) {
        other_top == top and other_at == at
      }
    }
  }
}

// At the foot of the tree, rows match in all their entries.
proof fn like_rows_have_one_top<T: Owned>(
  rows: [Row<T>],
  tops: [Size],
  equal: pure fn(T, T) -> Bool,
) {
  require tops.size == rows.size, every row, top in tops { top <= row }
  require if is_equivalence(equal) {
    every row, top in tops { is_top_for(rows, top, row, rows[row].entries.size, equal) }
  }

  claim if is_equivalence(equal) {
    every a in 0..rows.size {
      every b in 0..rows.size {
        if entries_match(rows[a].entries, rows[b].entries, equal) { tops[a] == tops[b] }
      }
    }
  }
}
