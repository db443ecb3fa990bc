// Checks the cells that a user gives, and puts them in an order that doesn't depend on theirs.

import ./packed { max_rows }

// A listed cell. Rows and columns count from 0.
pub data Cell<T: Owned> { row: Int, column: Int, value: T }

// A cell whose row is known from the list that it's in.
pub data Entry<T: Owned> { column: Size, value: T }

pub data Position { row: Int, column: Int }

pub type PackError =
  | bad_dimensions      // There are fewer than 0 rows or columns, or more than a Table can have.
  | outside(Position)   // This cell isn't in the table.
  | conflict(Position)  // This cell was given two values that aren't equal.

pub PackError is Shown {
  fn text(self) -> Text {
    match self {
      :bad_dimensions => "a table must have from 0 to 2^31 rows, and from 0 to 2^56 columns"
      :outside(at) => "the cell at row {at.row}, column {at.column} is outside the table"
      :conflict(at) => "the cell at row {at.row}, column {at.column} has conflicting values"
    }
  }
}

// Returns each row's listed cells from left to right, with one entry for each.
pub fn into_rows<T: Owned + Copy>(
  rows: Int,
  columns: Int,
  cells: [Cell<T>],
  equal: pure fn(T, T) -> Bool,
) -> List<List<Entry<T>>> fails PackError {
  claim if succeeds {
    has_no_fault(rows, columns, cells, equal) and result.size == rows
  }

  claim if fails fault { has_fault(rows, columns, cells, equal, fault) }
  claim if succeeds and is_consistent(equal) {
    every cell in cells { has_value(result[cell.row], cell.column, cell.value, equal) }
  }

  claim if succeeds {
    every row, entries in result {
      is_ordered(entries) and every entry in entries {
        entry.column < columns and any source in cells {
          source.is_at(row, entry.column) and identical(source.value, entry.value)
        }
      }
    }
  }

  if not (0 <= rows <= max_rows and 0 <= columns <= 1 << 56) { fail :bad_dimensions }

  var given = List.filled(rows, List<Entry<T>>())
  for at, cell in cells {
    invariant every done in cells[..at] {
      done.is_inside(rows, columns) and any entry in given[done.row] {
        entry.column == done.column and identical(entry.value, done.value)
      }
    }

    invariant every row, entries in given {
      every entry in entries {
        entry.column < columns and any source in cells {
          source.is_at(row, entry.column) and identical(source.value, entry.value)
        }
      }
    }

    if not (0 <= cell.row < rows and 0 <= cell.column < columns) {
      fail :outside(Position { row: cell.row, column: cell.column })
    }

    given[cell.row].push(Entry { column: cell.column, value: cell.value })
  }

  var ordered = List<List<Entry<T>>>()
  spec unordered = given
  for row, entries in take given {
    invariant if is_consistent(equal) {
      every done in 0..row {
        every entry in unordered[done] {
          has_value(ordered[done], entry.column, entry.value, equal)
        }
      }
    }

    ordered.push(in_order(row, entries, equal))
  }

  ordered
}

// Sorts one row's entries by column, and keeps the first of any that repeat a column.
fn in_order<T: Owned + Copy>(
  row: Int,
  take entries: List<Entry<T>>,
  equal: pure fn(T, T) -> Bool,
) -> List<Entry<T>> fails PackError {
  claim fails :conflict(_) or succeeds
  claim if fails :conflict(at) {
    at.row == row and any a in old entries {
      any b in old entries {
        a.column == at.column and b.column == at.column and not equal(a.value, b.value)
      }
    }
  }

  claim if succeeds { is_ordered(result) }
  claim if succeeds and is_consistent(equal) {
    every entry in old entries { has_value(result, entry.column, entry.value, equal) }
  }

  claim if succeeds {
    every entry in result {
      any source in old entries { identical(source, entry) }
    }
  }

  entries.sort_by_int(entry => entry.column)

  var kept = List<Entry<T>>()
  spec sorted = entries
  for at, entry in take entries {
    // The prover can find these, but only by a long search, which an importer may have to repeat.
    invariant is_ordered(kept) and every each in kept {
      any done in sorted[..at] { identical(done, each) }
    }

    invariant if is_consistent(equal) {
      every done in sorted[..at] { has_value(kept, done.column, done.value, equal) }
    }

    if kept.last() is some(previous) and previous.column == entry.column {
      if not equal(previous.value, entry.value) {
        fail :conflict(Position { row, column: entry.column })
      }
    } else {
      kept.push(entry)
    }
  }

  kept
}

// The package's claims are written in these terms.

pub spec fn has_column<T: Owned>(entries: [Entry<T>], column: Int) -> Bool {
  any entry in entries { entry.column == column }
}

// Whether the entries go from left to right, with at most one in each column.
pub spec fn is_ordered<T: Owned>(entries: [Entry<T>]) -> Bool {
  every j in 0..entries.size {
    every i in 0..j { entries[i].column < entries[j].column }
  }
}

// Whether the test is symmetric and transitive. `==` on floats is, though it isn't reflexive.
pub spec fn is_consistent<T: Owned>(equal: pure fn(T, T) -> Bool) -> Bool {
  every a: T {
    every b: T {
      if equal(a, b) {
        equal(b, a) and every c: T { equal(a, c) == equal(b, c) }
      }
    }
  }
}

pub spec fn is_equivalence<T: Owned>(equal: pure fn(T, T) -> Bool) -> Bool {
  is_consistent(equal) and every value: T { equal(value, value) }
}

// Whether a lookup may give `found` for a cell that holds `value`.
pub spec fn stands_for<T: Owned>(found: T, value: T, equal: pure fn(T, T) -> Bool) -> Bool {
  identical(found, value) or equal(value, found)
}

// Whether there's an entry in this column that stands for the value.
pub spec fn has_value<T: Owned>(
  entries: [Entry<T>],
  column: Int,
  value: T,
  equal: pure fn(T, T) -> Bool,
) -> Bool {
  any entry in entries {
    entry.column == column and stands_for(entry.value, value, equal)
  }
}

pub spec fn Cell.is_inside(self, rows: Int, columns: Int) -> Bool {
  0 <= @row < rows and 0 <= @column < columns
}

pub spec fn Cell.is_at(self, row: Int, column: Int) -> Bool { @row == row and @column == column }

// A cell that's listed as the blank counts.
pub spec fn is_listed<T: Owned>(cells: [Cell<T>], row: Int, column: Int) -> Bool {
  any cell in cells { cell.is_at(row, column) }
}

// Whether the dimensions are allowed, each cell is inside them, and no two cells conflict.
pub spec fn has_no_fault<T: Owned>(
  rows: Int,
  columns: Int,
  cells: [Cell<T>],
  equal: pure fn(T, T) -> Bool,
) -> Bool {
  are_dimensions(rows, columns)
    and (every cell in cells { cell.is_inside(rows, columns) })
    and if is_consistent(equal) {
      every a in cells {
        every b in cells {
          if b.is_at(a.row, a.column) { stands_for(a.value, b.value, equal) }
        }
      }
    }
}

// Whether the table really has this fault. Bad dimensions come before any other.
pub spec fn has_fault<T: Owned>(
  rows: Int,
  columns: Int,
  cells: [Cell<T>],
  equal: pure fn(T, T) -> Bool,
  fault: PackError,
) -> Bool {
  match fault {
    :bad_dimensions => not are_dimensions(rows, columns)
    :outside(at) => are_dimensions(rows, columns) and has_stray(cells, at, rows, columns)
    :conflict(at) => are_dimensions(rows, columns) and has_conflict(cells, at, equal)
  }
}

spec fn are_dimensions(rows: Int, columns: Int) -> Bool {
  0 <= rows <= 1 << 31 and 0 <= columns <= 1 << 56
}

// Whether one of the cells is at this position, and that's outside the table.
spec fn has_stray<T: Owned>(cells: [Cell<T>], at: Position, rows: Int, columns: Int) -> Bool {
  any cell in cells {
    cell.is_at(at.row, at.column) and not cell.is_inside(rows, columns)
  }
}

// Whether two of the cells give this position values that aren't equal.
spec fn has_conflict<T: Owned>(
  cells: [Cell<T>],
  at: Position,
  equal: pure fn(T, T) -> Bool,
) -> Bool {
  any a in cells {
    any b in cells {
      a.is_at(at.row, at.column) and b.is_at(at.row, at.column) and not equal(a.value, b.value)
    }
  }
}
