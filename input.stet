// Checks the cells that a user gives, and puts them in an order that doesn't depend on theirs.

import ./packed { max_rows }

// A filled cell. Rows and columns count from 0.
pub data Cell<T: Owned> { row: Int, column: Int, value: T }

// A cell whose row is known from the list that it's in.
pub data Entry<T: Owned> { column: Size, value: T }

pub data Position { row: Int, column: Int }

pub type PackError =
  | bad_dimensions      // There are fewer than 0 rows or columns, or more than a Table can have.
  | outside(Position)   // This cell isn't in the table.
  | conflict(Position)  // This cell was given two values that aren't equal.

pub PackError is Shown {
  fn text(self) -> Text {
    match self {
      :bad_dimensions => "a table must have from 0 to 2^31 rows, and from 0 to 2^56 columns"
      :outside(at) => "the cell at row {at.row}, column {at.column} is outside the table"
      :conflict(at) => "the cell at row {at.row}, column {at.column} has conflicting values"
    }
  }
}

// Returns each row's filled cells from left to right, with one entry for each.
pub fn into_rows<T: Owned + Copy>(
  rows: Int,
  columns: Int,
  cells: [Cell<T>],
  equal: pure fn(T, T) -> Bool,
) -> List<List<Entry<T>>> fails PackError {
  if not (0 <= rows <= max_rows and 0 <= columns <= 1 << 56) { fail :bad_dimensions }

  var given = List.filled(rows, List<Entry<T>>())
  for cell in cells {
    if not (0 <= cell.row < rows and 0 <= cell.column < columns) {
      fail :outside(Position { row: cell.row, column: cell.column })
    }

    given[cell.row].push(Entry { column: cell.column, value: cell.value })
  }

  var ordered = List<List<Entry<T>>>()
  for row, entries in take given { ordered.push(in_order(row, entries, equal)) }
  ordered
}

// Sorts one row's entries by column, and keeps the first of any that repeat a column.
fn in_order<T: Owned + Copy>(
  row: Int,
  take entries: List<Entry<T>>,
  equal: pure fn(T, T) -> Bool,
) -> List<Entry<T>> fails PackError {
  entries.sort_by_int(entry => entry.column)

  var kept = List<Entry<T>>()
  for entry in take entries {
    if kept.last() is some(previous) and previous.column == entry.column {
      if not equal(previous.value, entry.value) {
        fail :conflict(Position { row, column: entry.column })
      }
    } else {
      kept.push(entry)
    }
  }

  kept
}

pub spec fn has_column<T: Owned>(entries: [Entry<T>], column: Int) -> Bool {
  any entry in entries { entry.column == column }
}
