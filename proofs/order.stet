// Proves that a table packs into the same arrays however its cells are listed.

import ../defaults { with_default, with_defaults }
import ../input { Cell, Entry, into_rows, is_consistent, is_ordered }
import ../sparsetable { pack, pack_compact }

// Whether two lists have the same cells, in any order and however often, leaving aside the blanks.
// A cell that's repeated has to have the very same value, since it's the first that's used.
pub spec fn are_same_table<T: Owned>(
  a: [Cell<T>],
  b: [Cell<T>],
  blank: T,
  equal: pure fn(T, T) -> Bool,
) -> Bool {
  non_blanks_are_in(a, b, blank, equal) and non_blanks_are_in(b, a, blank, equal) and every x in a {
    every y in a {
      if y.is_at(x.row, x.column) { equal(x.value, blank) or identical(x.value, y.value) }
    }
  }
}

spec fn non_blanks_are_in<T: Owned>(
  cells: [Cell<T>],
  others: [Cell<T>],
  blank: T,
  equal: pure fn(T, T) -> Bool,
) -> Bool {
  every cell in cells {
    equal(cell.value, blank) or any other in others { identical(other, cell) }
  }
}

// Two such lists give each row the same entries once the blanks are dropped, and nothing after that
// sees the lists.
pub proof fn same_table_packs_alike<T: Owned + Copy>(
  rows: Int,
  columns: Int,
  a: [Cell<T>],
  b: [Cell<T>],
  blank: T,
  equal: pure fn(T, T) -> Bool,
) {
  require is_consistent(equal), are_same_table(a, b, blank, equal)
  claim if pack(rows, columns, a, blank, equal) returns x
      and pack(rows, columns, b, blank, equal) returns y {
    identical(x, y)
  }

  if into_rows(rows, columns, a, equal) returns rows_a
      and into_rows(rows, columns, b, equal) returns rows_b {
    prove every row in 0..rows {
      identical(non_blank(rows_a[row], blank, equal), non_blank(rows_b[row], blank, equal))
    } by {
      non_blanks_line_up(rows_a[row], rows_b[row], blank, equal)
    }

    prove every row in 0..rows {
      if with_default(rows_a[row], columns, blank, equal) returns x {
        if with_default(rows_b[row], columns, blank, equal) returns y { identical(x, y) }
      }
    }

    prove if with_defaults(rows_a, columns, blank, equal) returns x {
      if with_defaults(rows_b, columns, blank, equal) returns y { identical(x, y) }
    }
  }
}

// Shuffling the cells changes nothing, not even which of some equal values is stored.
pub proof fn shuffled_cells_pack_alike<T: Owned + Copy>(
  rows: Int,
  columns: Int,
  a: [Cell<T>],
  b: [Cell<T>],
  blank: T,
  equal: pure fn(T, T) -> Bool,
) {
  require is_consistent(equal), is_permutation(a, b)
  require every j in 0..a.size {
    every i in 0..j { not a[i].is_at(a[j].row, a[j].column) }
  }

  claim if pack(rows, columns, a, blank, equal) returns x
      and pack(rows, columns, b, blank, equal) returns y {
    identical(x, y)
  }

  same_table_packs_alike(rows, columns, a, b, blank, equal)
}

// Whether two lists have the same cells, blanks included, in any order and however often. A cell
// that's repeated has to have the very same value, since it's the first that's used.
pub spec fn list_same_cells<T: Owned>(a: [Cell<T>], b: [Cell<T>]) -> Bool {
  (every x in a {
    any y in b { identical(x, y) }
  })
    and (every y in b {
      any x in a { identical(x, y) }
    })
    and every x in a {
      every y in a {
        if y.is_at(x.row, x.column) { identical(x.value, y.value) }
      }
    }
}

// Two such lists are sorted into the same rows, and nothing after that sees the lists.
pub proof fn same_cells_pack_compactly_alike<T: Owned + Copy>(
  rows: Int,
  columns: Int,
  a: [Cell<T>],
  b: [Cell<T>],
  blank: T,
  equal: pure fn(T, T) -> Bool,
  may_spread: pure fn(T) -> Bool,
) {
  require is_consistent(equal), list_same_cells(a, b)
  claim if pack_compact(rows, columns, a, blank, equal, may_spread) returns x
      and pack_compact(rows, columns, b, blank, equal, may_spread) returns y {
    identical(x, y)
  }

  if into_rows(rows, columns, a, equal) returns rows_a
      and into_rows(rows, columns, b, equal) returns rows_b {
    prove every row in 0..rows { identical(rows_a[row], rows_b[row]) } by {
      same_members_sorted(rows_a[row], rows_b[row], (x, y) => x.column < y.column)
    }
  }
}

spec fn non_blank<T: Owned>(
  entries: [Entry<T>],
  blank: T,
  equal: pure fn(T, T) -> Bool,
) -> [Entry<T>] {
  entries.filter(entry => not equal(entry.value, blank))
}

// Rows that have the same entries apart from their blanks have them in the same order.
proof fn non_blanks_line_up<T: Owned>(
  a: [Entry<T>],
  b: [Entry<T>],
  blank: T,
  equal: pure fn(T, T) -> Bool,
) {
  require is_ordered(a), is_ordered(b)
  require every x in a {
    equal(x.value, blank) or any y in b { identical(x, y) }
  }

  require every y in b {
    equal(y.value, blank) or any x in a { identical(x, y) }
  }

  claim identical(non_blank(a, blank, equal), non_blank(b, blank, equal))

  same_members_sorted(
    non_blank(a, blank, equal),
    non_blank(b, blank, equal),
    (x, y) => x.column < y.column,
  )
}
