// Slides rows into the gaps of a shared array. The fullest rows go first, since they're the hardest
// to fit, and each goes as far left as it can.

import ./defaults { Row }
import ./packed { Offset, Table, no_owner }
import ./vacancies { Vacancies }

pub fn place_rows<T: Owned + Copy>(rows: [Row<T>], columns: Size, blank: T) -> Table<T> {
  // The sort is stable, so rows that are equally full are placed from the top down.
  var order = List.filled_by(rows.size, row => row)
  order.sort_by_int(row => -rows[row].entries.size)

  var offsets = List<Offset>.filled(rows.size, 0), owners = List<i32>(), values = List<T>()
  var vacant = Vacancies.new()
  for row in order {
    entries = rows[row].entries
    last = entries.last() else continue
    shape = entries.map(entry => Size(entry.column - entries[0].column))
    offset = vacant.first_fit(shape) - entries[0].column
    offsets[row] = offset
    owners.grow_to(offset + last.column + 1, no_owner)
    values.grow_to(offset + last.column + 1, blank)
    for entry in entries {
      vacant.occupy(offset + entry.column)
      owners[offset + entry.column] = i32(row)
      values[offset + entry.column] = entry.value
    }
  }

  Table { columns, defaults: rows.map(row => row.default), offsets, owners, values }
}
