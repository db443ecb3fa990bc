// Slides rows into the gaps of a shared array.

part proofs/placement

import ./defaults { Row }
import ./input { Entry, has_column, is_ordered }
import ./packed { Offset, Table, max_rows, no_owner }
import ./vacancies { Vacancies }

// The fullest rows go first, since they're the hardest to fit, and each goes as far left as it can.
internal fn choose_offsets<T: Owned>(rows: [Row<T>], columns: ProofOnly<Size>) -> List<Offset> {
  proved require every row in rows { row.is_valid(columns) }
  claim never panics
  claim result.size == rows.size
  claim every row in 0..rows.size {
    every entry in rows[row].entries { is_own_slot(rows, result, row, result[row] + entry.column) }
  }

  claim every row in 0..rows.size {
    every entry in rows[row].entries { result[row] + entry.column < rows.size * columns }
  }

  claim every row in 0..rows.size { is_leftmost(rows, result, row) }

  order = fullest_first(rows)
  var offsets = List<Offset>.filled(rows.size, 0), vacant = Vacancies.new()
  for placed, row in order {
    // The rows that have been placed have taken their slots, and no two of them meet.
    invariant every done in order[..placed] {
      every entry in rows[done].entries {
        0 <= offsets[done] + entry.column <= 1 << 57
          and vacant.is_taken(offsets[done] + entry.column)
      }
    }

    invariant every j in 0..placed {
      every i in 0..j {
        are_apart(
          rows[order[i]].entries,
          offsets[order[i]],
          rows[order[j]].entries,
          offsets[order[j]],
        )
      }
    }

    // No other slot is taken, so a row fits at the end, and adds at most its width to the array.
    invariant every slot: Int {
      if vacant.is_taken(slot) {
        slot < placed * columns
          and any i in 0..placed { has_column(rows[order[i]].entries, slot - offsets[order[i]]) }
      }
    }

    // Further left, each would meet a row that was placed before it.
    invariant every j in 0..placed {
      if rows[order[j]].entries.first() is some(first) {
        every lower in -first.column..offsets[order[j]] {
          any i in 0..j {
            not are_apart(rows[order[j]].entries, lower, rows[order[i]].entries, offsets[order[i]])
          }
        }
      }
    }

    if not rows[row].entries.is_empty() {
      offsets[row] = place(edit vacant, rows[row].entries)
      prove offsets[row] <= placed * columns
    }
  }

  offsets
}

// Lists each row once. The sort is stable, so rows that are equally full go from the top down.
fn fullest_first<T: Owned>(rows: [Row<T>]) -> List<Size> {
  claim result.size == rows.size
  claim every row in result { row < rows.size }
  claim every row in 0..rows.size { result.has(row) }
  claim every j in 0..result.size {
    every i in 0..j {
      result[i] != result[j] and rows[result[i]].entries.size >= rows[result[j]].entries.size
    }
  }

  var order = List<Size>.filled_by(rows.size, row => row)
  order.sort_by_int(row => -rows[row].entries.size)
  order
}

// Takes the first slots that fit a row's entries, and returns its offset.
fn place<T: Owned>(edit vacant: Vacancies, entries: [Entry<T>]) -> Offset {
  proved require not entries.is_empty(), is_ordered(entries)
  claim never panics
  claim every entry in entries {
    result + entry.column >= 0 and not (old vacant).is_taken(result + entry.column)
  }

  claim every lower in -entries[0].column..result {
    any entry in entries { (old vacant).is_taken(lower + entry.column) }
  }

  claim result + entries[0].column <= 1 << 56
  claim every slot: Int {
    vacant.is_taken(slot) == ((old vacant).is_taken(slot) or has_column(entries, slot - result))
  }

  first = entries[0].column
  shape = entries.map(entry => Size(entry.column - first))
  start = vacant.first_fit(shape)
  prove every lower in -first..start - first { not vacant.fits(shape, lower + first) }
  for distance in shape { vacant.occupy(start + distance) }

  start - first
}

spec fn are_apart<T: Owned>(a: [Entry<T>], a_offset: Int, b: [Entry<T>], b_offset: Int) -> Bool {
  every x in a {
    every y in b { a_offset + x.column != b_offset + y.column }
  }
}

// Whether the slot can exist, and no other row has an entry there.
pub spec fn is_own_slot<T: Owned>(rows: [Row<T>], offsets: [Offset], row: Int, slot: Int) -> Bool {
  slot >= 0 and offsets.size == rows.size and every other in 0..rows.size {
    other == row or not has_column(rows[other].entries, slot - offsets[other])
  }
}

// Whether the row would meet another at each lower offset that keeps it in the array.
pub spec fn is_leftmost<T: Owned>(rows: [Row<T>], offsets: [Offset], row: Int) -> Bool {
  require offsets.size == rows.size, 0 <= row < rows.size

  first = rows[row].entries.first() else return true
  every lower in -first.column..offsets[row] {
    any other in 0..rows.size {
      other != row and not are_apart(rows[row].entries, lower, rows[other].entries, offsets[other])
    }
  }
}

// Writes each row's entries at its offset.
internal fn lay_out<T: Owned + Copy>(
  rows: [Row<T>],
  take offsets: List<Offset>,
  columns: Size,
  blank: T,
) -> Table<T> {
  require offsets.size == rows.size, rows.size <= max_rows
  proved require every row in rows { is_ordered(row.entries) }
  proved require every row in 0..rows.size {
    every entry in rows[row].entries {
      is_own_slot(rows, offsets, row, offsets[row] + entry.column)
    }
  }

  claim never panics
  claim result.rows() == rows.size and result.columns == columns
  claim every row in 0..rows.size {
    every entry in rows[row].entries {
      if entry.column < columns { identical(result.get(row, entry.column), some(entry.value)) }
    }
  }

  claim every row in 0..rows.size {
    every column in 0..columns {
      has_column(rows[row].entries, column)
        or identical(result.get(row, column), some(rows[row].default))
    }
  }

  claim identical(result.offsets, old offsets) and has_owners_of(result, rows)
  claim every row in 0..rows.size { identical(result.defaults[row], rows[row].default) }
  claim is_tidy(result.owners, result.values, blank)

  var owners = List<i32>(), values = List<T>()
  for row in 0..rows.size {
    invariant every done in 0..row {
      every entry in rows[done].entries {
        holds(owners, values, offsets[done] + entry.column, done, entry.value)
      }
    }

    // A row only owns the slots of its own entries, which is why its other cells find its default.
    invariant every slot, owner in owners {
      owner == no_owner
        or (0 <= owner < row and has_column(rows[owner].entries, slot - offsets[owner]))
    }

    write_row(edit owners, edit values, i32(row), rows[row].entries, offsets[row], blank)
  }

  Table { columns, defaults: rows.map(row => row.default), offsets, owners, values }
}

fn write_row<T: Owned + Copy>(
  edit owners: List<i32>,
  edit values: List<T>,
  row: i32,
  entries: [Entry<T>],
  offset: Offset,
  blank: T,
) {
  require owners.size == values.size, row != no_owner
  proved require is_tidy(owners, values, blank)
  proved require is_ordered(entries),
    every entry in entries {
      offset + entry.column >= 0 and (owners.get(offset + entry.column) else no_owner) == no_owner
    }

  claim never panics
  claim owners.size == values.size and owners.size >= old owners.size
  claim is_tidy(owners, values, blank)
  claim every entry in entries {
    holds(owners, values, offset + entry.column, row, entry.value)
  }

  claim every slot, owner in old owners {
    owner == no_owner or holds(owners, values, slot, owner, (old values)[slot])
  }

  claim every slot, owner in owners {
    owner == no_owner
      or (old owners).get(slot) == owner
      or (owner == row and has_column(entries, slot - offset))
  }

  for entry in entries {
    slot = offset + entry.column
    owners.grow_to(slot + 1, no_owner)
    values.grow_to(slot + 1, blank)
    if owners[slot] != no_owner { panic("two entries were placed in the same slot") }
    owners[slot] = row
    values[slot] = entry.value
  }
}

spec fn holds<T: Exact>(owners: [i32], values: [T], slot: Int, row: Int, value: T) -> Bool {
  0 <= slot < owners.size
    and slot < values.size
    and owners[slot] == row
    and identical(values[slot], value)
}

// What looking up each column of a row gives.
pub spec fn cells_of<T: Owned + Copy>(packed: Table<T>, row: Int) -> [T] {
  require 0 <= row < packed.rows()
  claim result.size == packed.columns
  claim every column, cell in result { identical(packed.get(row, column), some(cell)) }

  range_list(0, packed.columns).map(column => packed.get(row, column) else packed.defaults[row])
}

// Whether each row owns the slots of its entries, and no others.
spec fn has_owners_of<T: Owned>(packed: Table<T>, rows: [Row<T>]) -> Bool {
  packed.offsets.size == rows.size
    and (every row in 0..rows.size {
      every entry in rows[row].entries {
        packed.owners.get(packed.offsets[row] + entry.column) is some(owner) and owner == row
      }
    })
    and every slot, owner in packed.owners {
      owner == no_owner
        or (0 <= owner < rows.size
          and has_column(rows[owner].entries, slot - packed.offsets[owner]))
    }
}

// Whether the arrays end at a slot that's used, and each slot that isn't holds the blank.
spec fn is_tidy<T: Exact>(owners: [i32], values: [T], blank: T) -> Bool {
  owners.size == values.size
    and owners.last() != no_owner
    and every slot, owner in owners { owner != no_owner or identical(values[slot], blank) }
}

// Whether a row's entries could all move left by this distance, and meet no other row's.
pub spec fn can_move_left(owners: [i32], row: Int, distance: Int) -> Bool {
  require distance > 0

  every slot, owner in owners {
    if owner == row {
      slot >= distance and (owners[slot - distance] == no_owner or owners[slot - distance] == row)
    }
  }
}
