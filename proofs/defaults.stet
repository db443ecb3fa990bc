// Lemmas about how often each value occurs in a row.

part of defaults

// Whether there's one tally for each value that's in the first `done` entries, with its count
// there.
spec fn are_tallies<T: Owned>(
  tallies: [Tally],
  entries: [Entry<T>],
  done: Int,
  equal: pure fn(T, T) -> Bool,
) -> Bool {
  require 0 <= done <= entries.size, every tally in tallies { tally.first < entries.size }

  (every tally in tallies {
    tally.count == entries_with(entries[..done], entries[tally.first].value, equal)
  })
    and (every entry in entries[..done] {
      any tally in tallies { equal(entry.value, entries[tally.first].value) }
    })
    and every j in 0..tallies.size {
      every i in 0..j {
        not equal(entries[tallies[i].first].value, entries[tallies[j].first].value)
      }
    }
}

proof fn counts_agree<T: Owned>(entries: [Entry<T>], a: T, b: T, equal: pure fn(T, T) -> Bool) {
  claim if is_equivalence(equal) and equal(a, b) {
    entries_with(entries, a, equal) == entries_with(entries, b, equal)
  }
}

// A value's cells are its entries, and all the other columns too if it's the value that they hold.
proof fn count_cells<T: Owned>(
  cells: [T],
  entries: [Entry<T>],
  rest: T,
  value: T,
  equal: pure fn(T, T) -> Bool,
) {
  require is_ordered(entries)
  require every entry in entries {
    entry.column < cells.size and identical(cells[entry.column], entry.value)
  }

  require every column, cell in cells { has_column(entries, column) or identical(cell, rest) }
  claim times_in(cells, value, equal)
    == entries_with(entries, value, equal)
      + if equal(rest, value) { cells.size - entries.size } else { 0 }
  claim entries.size <= cells.size
  decreases cells.size

  if cells.size == 0 { return }
  last = cells.size - 1
  if entries.last() is some(entry) and entry.column == last {
    count_cells(cells[..last], entries[..entries.size - 1], rest, value, equal)
  } else {
    count_cells(cells[..last], entries, rest, value, equal)
  }
}

pub proof fn best_default_is_commonest<T: Owned>(
  row: Row<T>,
  cells: [T],
  equal: pure fn(T, T) -> Bool,
) {
  require is_equivalence(equal), row.is_valid(cells.size), row.has_best_default(cells.size, equal)
  require every entry in row.entries { identical(cells[entry.column], entry.value) }
  require every column, cell in cells {
    has_column(row.entries, column) or identical(cell, row.default)
  }

  claim is_commonest(cells, row.default, equal)

  count_cells(cells, row.entries, row.default, row.default, equal)
  prove every value in cells {
    times_in(cells, value, equal) <= times_in(cells, row.default, equal)
  } by {
    count_cells(cells, row.entries, row.default, value, equal)
  }
}

proof fn count_others<T: Owned>(entries: [Entry<T>], value: T, equal: pure fn(T, T) -> Bool) {
  claim entries.filter(entry => not equal(entry.value, value)).size
    == entries.size - entries_with(entries, value, equal)
}

// Leaving the blanks out takes away just their count, and changes no other value's.
proof fn count_non_blanks<T: Owned>(listed: [Entry<T>], blank: T, equal: pure fn(T, T) -> Bool) {
  spec non_blank = listed.filter(entry => not equal(entry.value, blank))
  claim non_blank.size == listed.size - entries_with(listed, blank, equal)

  claim every entry in listed {
    if is_equivalence(equal) {
      if equal(entry.value, blank) {
        entries_with(listed, entry.value, equal) == entries_with(listed, blank, equal)
      } else {
        entries_with(listed, entry.value, equal) == entries_with(non_blank, entry.value, equal)
      }
    }
  }
}

// Parting the values that may spread from those that can't changes no value's count.
proof fn count_by_spreading<T: Owned>(
  entries: [Entry<T>],
  equal: pure fn(T, T) -> Bool,
  may_spread: pure fn(T) -> Bool,
) {
  spec spreading = entries.filter(entry => may_spread(entry.value))
  spec fixed = entries.filter(entry => not may_spread(entry.value))
  claim every entry in spreading {
    if are_lawful(equal, may_spread) {
      entries_with(spreading, entry.value, equal) == entries_with(entries, entry.value, equal)
    }
  }

  claim every entry in fixed {
    if are_lawful(equal, may_spread) {
      entries_with(fixed, entry.value, equal) == entries_with(entries, entry.value, equal)
    }
  }
}
