// Slides rows into the gaps of a shared array.

import ./defaults { Row }
import ./input { Entry, has_column, is_ordered }
import ./packed { Offset, Table, max_rows, no_owner }
import ./vacancies { Vacancies }

// The fullest rows go first, since they're the hardest to fit, and each goes as far left as it can.
pub fn choose_offsets<T: Owned>(rows: [Row<T>]) -> List<Offset> {
  proved require every row in rows { is_ordered(row.entries) }
  claim never panics
  claim result.size == rows.size
  claim every row in 0..rows.size {
    every entry in rows[row].entries { is_own_slot(rows, result, row, result[row] + entry.column) }
  }

  order = fullest_first(rows)
  var offsets = List<Offset>.filled(rows.size, 0), vacant = Vacancies.new()
  for placed, row in order {
    invariant every done in order[..placed] {
      every entry in rows[done].entries {
        0 <= offsets[done] + entry.column <= 1 << 57
          and vacant.is_taken(offsets[done] + entry.column)
      }
    }

    invariant every j in 0..placed {
      every i in 0..j {
        are_apart(
          rows[order[i]].entries,
          offsets[order[i]],
          rows[order[j]].entries,
          offsets[order[j]],
        )
      }
    }

    if not rows[row].entries.is_empty() { offsets[row] = place(edit vacant, rows[row].entries) }
  }

  offsets
}

// Lists each row once. The sort is stable, so rows that are equally full go from the top down.
fn fullest_first<T: Owned>(rows: [Row<T>]) -> List<Size> {
  claim result.size == rows.size
  claim every row in result { row < rows.size }
  claim every row in 0..rows.size { result.has(row) }
  claim every j in 0..result.size {
    every i in 0..j {
      result[i] != result[j] and rows[result[i]].entries.size >= rows[result[j]].entries.size
    }
  }

  var order = List<Size>.filled_by(rows.size, row => row)
  order.sort_by_int(row => -rows[row].entries.size)
  order
}

// Takes the first slots that fit a row's entries, and returns its offset.
fn place<T: Owned>(edit vacant: Vacancies, entries: [Entry<T>]) -> Offset {
  proved require not entries.is_empty(), is_ordered(entries)
  claim never panics
  claim every entry in entries {
    result + entry.column >= 0 and not (old vacant).is_taken(result + entry.column)
  }

  claim every slot: Int {
    vacant.is_taken(slot) == ((old vacant).is_taken(slot) or has_column(entries, slot - result))
  }

  first = entries[0].column
  shape = entries.map(entry => Size(entry.column - first))
  start = vacant.first_fit(shape)
  for done, distance in shape {
    invariant every slot: Int {
      vacant.is_taken(slot)
        == ((old vacant).is_taken(slot) or has_column(entries[..done], slot - start + first))
    }

    vacant.occupy(start + distance)
  }

  start - first
}

spec fn are_apart<T: Owned>(a: [Entry<T>], a_offset: Int, b: [Entry<T>], b_offset: Int) -> Bool {
  every x in a {
    every y in b { a_offset + x.column != b_offset + y.column }
  }
}

// Whether the slot can exist, and no other row has an entry there.
pub spec fn is_own_slot<T: Owned>(rows: [Row<T>], offsets: [Offset], row: Int, slot: Int) -> Bool {
  slot >= 0 and offsets.size == rows.size and every other in 0..rows.size {
    other == row or not has_column(rows[other].entries, slot - offsets[other])
  }
}

// Writes each row's entries at its offset.
pub fn lay_out<T: Owned + Copy>(
  rows: [Row<T>],
  take offsets: List<Offset>,
  columns: Size,
  blank: T,
) -> Table<T> {
  require offsets.size == rows.size, rows.size <= max_rows
  proved require every row in rows { is_ordered(row.entries) }
  proved require every row in 0..rows.size {
    every entry in rows[row].entries {
      is_own_slot(rows, offsets, row, offsets[row] + entry.column)
    }
  }

  claim never panics
  claim result.rows() == rows.size and result.columns == columns
  claim every row in 0..rows.size {
    every entry in rows[row].entries {
      if entry.column < columns { identical(result.get(row, entry.column), some(entry.value)) }
    }
  }

  claim every row in 0..rows.size {
    every column in 0..columns {
      has_column(rows[row].entries, column)
        or identical(result.get(row, column), some(rows[row].default))
    }
  }

  var owners = List<i32>(), values = List<T>()
  for row in 0..rows.size {
    invariant every done in 0..row {
      every entry in rows[done].entries {
        holds(owners, values, offsets[done] + entry.column, done, entry.value)
      }
    }

    // A row only owns the slots of its own entries, which is why its other cells find its default.
    invariant every slot, owner in owners {
      owner == no_owner
        or (0 <= owner < row and has_column(rows[owner].entries, slot - offsets[owner]))
    }

    write_row(edit owners, edit values, i32(row), rows[row].entries, offsets[row], blank)
  }

  Table { columns, defaults: rows.map(row => row.default), offsets, owners, values }
}

fn write_row<T: Owned + Copy>(
  edit owners: List<i32>,
  edit values: List<T>,
  row: i32,
  entries: [Entry<T>],
  offset: Offset,
  blank: T,
) {
  require owners.size == values.size, row != no_owner
  proved require is_ordered(entries),
    every entry in entries {
      offset + entry.column >= 0 and (owners.get(offset + entry.column) else no_owner) == no_owner
    }

  claim never panics
  claim owners.size == values.size and owners.size >= old owners.size
  claim every entry in entries {
    holds(owners, values, offset + entry.column, row, entry.value)
  }

  claim every slot, owner in old owners {
    owner == no_owner or holds(owners, values, slot, owner, (old values)[slot])
  }

  claim every slot, owner in owners {
    owner == no_owner
      or (old owners).get(slot) == owner
      or (owner == row and has_column(entries, slot - offset))
  }

  for done, entry in entries {
    invariant every later in entries[done..] {
      (owners.get(offset + later.column) else no_owner) == no_owner
    }

    slot = offset + entry.column
    owners.grow_to(slot + 1, no_owner)
    values.grow_to(slot + 1, blank)
    if owners[slot] != no_owner { panic("two entries were placed in the same slot") }
    owners[slot] = row
    values[slot] = entry.value
  }
}

spec fn holds<T: Exact>(owners: [i32], values: [T], slot: Int, row: Int, value: T) -> Bool {
  0 <= slot < owners.size
    and slot < values.size
    and owners[slot] == row
    and identical(values[slot], value)
}
