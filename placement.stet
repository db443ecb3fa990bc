// Slides rows into the gaps of a shared array.

import ./defaults { Row }
import ./input { Entry, has_column }
import ./packed { Offset, Table, max_rows, no_owner }
import ./vacancies { Vacancies }

// The fullest rows go first, since they're the hardest to fit, and each goes as far left as it can.
pub fn choose_offsets<T: Owned>(rows: [Row<T>]) -> List<Offset> {
  // The sort is stable, so rows that are equally full are placed from the top down.
  var order = List.filled_by(rows.size, row => row)
  order.sort_by_int(row => -rows[row].entries.size)

  var offsets = List<Offset>.filled(rows.size, 0), vacant = Vacancies.new()
  for row in order {
    entries = rows[row].entries
    first = entries.first() else continue
    shape = entries.map(entry => Size(entry.column - first.column))
    start = vacant.first_fit(shape)
    for distance in shape { vacant.occupy(start + distance) }
    offsets[row] = start - first.column
  }

  offsets
}

// Writes each row's entries at its offset. It panics if two of them meet, so its claims don't
// depend on how the offsets were chosen.
pub fn lay_out<T: Owned + Copy>(
  rows: [Row<T>],
  take offsets: List<Offset>,
  columns: Size,
  blank: T,
) -> Table<T> {
  require offsets.size == rows.size, rows.size <= max_rows
  claim result.rows() == rows.size and result.columns == columns
  claim every row in 0..rows.size {
    every entry in rows[row].entries {
      if entry.column < columns { identical(result.get(row, entry.column), some(entry.value)) }
    }
  }

  claim every row in 0..rows.size {
    every column in 0..columns {
      has_column(rows[row].entries, column)
        or identical(result.get(row, column), some(rows[row].default))
    }
  }

  var owners = List<i32>(), values = List<T>()
  for row in 0..rows.size {
    invariant every done in 0..row {
      every entry in rows[done].entries {
        holds(owners, values, offsets[done] + entry.column, done, entry.value)
      }
    }

    // A row only owns the slots of its own entries, which is why its other cells find its default.
    invariant every slot, owner in owners {
      owner == no_owner
        or (0 <= owner < row and has_column(rows[owner].entries, slot - offsets[owner]))
    }

    write_row(edit owners, edit values, i32(row), rows[row].entries, offsets[row], blank)
  }

  Table { columns, defaults: rows.map(row => row.default), offsets, owners, values }
}

fn write_row<T: Owned + Copy>(
  edit owners: List<i32>,
  edit values: List<T>,
  row: i32,
  entries: [Entry<T>],
  offset: Offset,
  blank: T,
) {
  require owners.size == values.size, row != no_owner
  claim owners.size == values.size and owners.size >= old owners.size
  claim every entry in entries {
    holds(owners, values, offset + entry.column, row, entry.value)
  }

  claim every slot, owner in old owners {
    owner == no_owner or holds(owners, values, slot, owner, (old values)[slot])
  }

  claim every slot, owner in owners {
    owner == no_owner
      or (old owners).get(slot) == owner
      or (owner == row and has_column(entries, slot - offset))
  }

  for entry in entries {
    slot = offset + entry.column
    owners.grow_to(slot + 1, no_owner)
    values.grow_to(slot + 1, blank)
    if owners[slot] != no_owner { panic("two entries were placed in the same slot") }
    owners[slot] = row
    values[slot] = entry.value
  }
}

spec fn holds<T: Exact>(owners: [i32], values: [T], slot: Int, row: Int, value: T) -> Bool {
  0 <= slot < owners.size
    and slot < values.size
    and owners[slot] == row
    and identical(values[slot], value)
}
