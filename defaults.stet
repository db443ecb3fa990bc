// Chooses a row's default, and finds the entries that have to be stored beside it.

part proofs/defaults

import ./input {
  Entry, has_column, has_value, is_consistent, is_equivalence, is_ordered, stands_for,
}

// A row holds its default in every column that has no entry. The entries go from left to right.
pub data Row<T: Owned> { default: T, entries: List<Entry<T>> }

// Chooses a default for each of the rows.
internal fn with_defaults<T: Owned + Copy>(
  take listed_rows: List<List<Entry<T>>>,
  columns: Size,
  blank: T,
  equal: pure fn(T, T) -> Bool,
) -> List<Row<T>> {
  proved require every listed in listed_rows {
    is_ordered(listed) and every entry in listed { entry.column < columns }
  }

  claim result.size == old listed_rows.size
  claim every row in result { row.is_valid(columns) }
  claim if is_equivalence(equal) {
    every row in result { row.has_best_default(columns, equal) }
  }

  claim if is_consistent(equal) {
    every row, listed in old listed_rows {
      every entry in listed { result[row].has_cell(entry.column, entry.value, equal) }
    }
  }

  claim every row, listed in old listed_rows {
    every column in 0..columns {
      has_column(listed, column) or result[row].has_cell(column, blank, equal)
    }
  }

  // Each row depends on nothing but its own cells.
  claim every row, listed in old listed_rows {
    with_default(listed, columns, blank, equal) returns _
      and identical(result[row], with_default(listed, columns, blank, equal))
  }

  var reduced = List<Row<T>>()
  for row, listed in take listed_rows {
    invariant reduced.size == row

    reduced.push(with_default(listed, columns, blank, equal))
  }

  reduced
}

// Makes a row's commonest value its default. The blank wins a tie, and otherwise the leftmost does.
internal fn with_default<T: Owned + Copy>(
  take listed: List<Entry<T>>,
  columns: Size,
  blank: T,
  equal: pure fn(T, T) -> Bool,
) -> Row<T> {
  proved require is_ordered(listed), every entry in listed { entry.column < columns }
  claim never panics
  claim result.is_valid(columns)
  claim if is_consistent(equal) {
    every entry in old listed { result.has_cell(entry.column, entry.value, equal) }
  }

  claim every column in 0..columns {
    has_column(old listed, column) or result.has_cell(column, blank, equal)
  }

  claim if is_equivalence(equal) { result.has_best_default(columns, equal) }

  // A cell that's listed as the blank has to pack like one that was left out.
  var non_blank = listed
  non_blank.retain(entry => not equal(entry.value, blank))

  winner = commonest(non_blank, columns - non_blank.size, equal)
    else return Row { default: blank, entries: non_blank }

  // The blanks now need entries too. Over half of the row is listed, so it's cheap to write it out.
  cells = written_out(non_blank, columns, blank)
  prove if is_equivalence(equal) { is_commonest(cells, non_blank[winner].value, equal) } by {
    count_cells(cells, non_blank, blank, non_blank[winner].value, equal)
    prove every value in cells {
      times_in(cells, value, equal) <= times_in(cells, non_blank[winner].value, equal)
    } by {
      count_cells(cells, non_blank, blank, value, equal)
    }
  }

  all_but(cells, non_blank[winner].value, equal)
}

// Chooses a default for a row of a compact table, whose unlisted cells read as the default if that
// may spread. It's the value that leaves the fewest entries, and `Candidate.beats` settles a tie.
internal fn with_compact_default<T: Owned + Copy>(
  listed: [Entry<T>],
  columns: Size,
  blank: T,
  equal: pure fn(T, T) -> Bool,
  may_spread: pure fn(T) -> Bool,
) -> Row<T> {
  proved require is_ordered(listed), every entry in listed { entry.column < columns }
  claim never panics
  claim result.is_valid(columns)
  claim every entry in result.entries { not equal(entry.value, result.default) }
  claim identical(result.default, blank)
    or any entry in listed { identical(entry.value, result.default) }
  claim if is_consistent(equal) {
    every entry in listed { result.has_cell(entry.column, entry.value, equal) }
  }

  claim every column in 0..columns {
    has_column(listed, column)
      or if may_spread(result.default) {
        not has_column(result.entries, column)
      } else {
        result.has_cell(column, blank, equal)
      }
  }

  // Neither the blank nor any listed value would leave fewer entries.
  claim if are_lawful(equal, may_spread) {
    result.entries.size <= entries_left(listed, columns, blank, blank, equal, may_spread)
      and every entry in listed {
        result.entries.size <= entries_left(listed, columns, entry.value, blank, equal, may_spread)
      }
  }

  non_blank = listed.filter(entry => not equal(entry.value, blank))
  proof count_non_blanks(listed, blank, equal)

  covering = best_covering(listed, non_blank, blank, equal, may_spread)
  fixed = best_fixed(non_blank, columns, covering.row.entries.size, blank, equal, may_spread)
    else return covering.row

  if fixed.beats(covering) { fixed.row } else { covering.row }
}

// A row under one choice of default. The column is the first that lists it, or none for the blank.
type Candidate<T: Owned> { row: Row<T>, first_column: Size? }

// Fewer entries win. A tie goes to the blank, or else to the value that's listed furthest left.
fn Candidate.beats(self, other: Candidate<T>) -> Bool {
  if @row.entries.size != other.row.entries.size {
    return @row.entries.size < other.row.entries.size
  }

  other_column = other.first_column else return false
  column = @first_column else return true
  column < other_column
}

// Chooses among the blank and the values that may spread. They all cover the unlisted cells, so the
// best is the one that's listed most. A value has to outnumber the blanks, since they win a tie.
fn best_covering<T: Owned + Copy>(
  listed: [Entry<T>],
  non_blank: [Entry<T>],
  blank: T,
  equal: pure fn(T, T) -> Bool,
  may_spread: pure fn(T) -> Bool,
) -> Candidate<T> {
  claim identical(result.row.default, blank) or any entry in non_blank {
    may_spread(entry.value) and identical(entry.value, result.row.default)
  }

  claim identical(
    result.row.entries,
    listed.filter(entry => not equal(entry.value, result.row.default)),
  )

  // As a `proved require`, this condition would stop an importer that says `must not panic`.
  claim if are_lawful(equal, may_spread)
      and identical(non_blank, listed.filter(entry => not equal(entry.value, blank))) {
    result.row.entries.size <= non_blank.size and every entry in non_blank {
      if may_spread(entry.value) {
        result.row.entries.size <= listed.size - entries_with(non_blank, entry.value, equal)
      }
    }
  }

  spreading = non_blank.filter(entry => may_spread(entry.value))
  blanks = listed.size - non_blank.size
  winner = commonest(spreading, blanks, equal)
  default = if winner is some(at) { spreading[at].value } else { blank }
  entries = listed.filter(entry => not equal(entry.value, default))
  proof count_by_spreading(non_blank, equal, may_spread)
  proof count_others(listed, default, equal)
  Candidate { row: Row { default, entries }, first_column: winner.map(at => spreading[at].column) }
}

// Chooses among the values that can't spread, which only cover the cells that list them. Returns
// none if each would leave more than `most_entries`.
fn best_fixed<T: Owned + Copy>(
  non_blank: [Entry<T>],
  columns: Size,
  most_entries: Size,
  blank: T,
  equal: pure fn(T, T) -> Bool,
  may_spread: pure fn(T) -> Bool,
) -> Candidate<T>? {
  proved require is_ordered(non_blank), every entry in non_blank { entry.column < columns }
  claim if result is some(Candidate { row, .. }) {
    row.is_valid(columns)
      and (every entry in row.entries { not equal(entry.value, row.default) })
      and (any entry in non_blank {
        not may_spread(entry.value) and identical(entry.value, row.default)
      })
      and (every entry in non_blank { row.has_cell(entry.column, entry.value, equal) })
      and every column in 0..columns {
        has_column(non_blank, column) or row.has_cell(column, blank, equal)
      }
  }

  claim every entry in non_blank {
    if are_lawful(equal, may_spread) and not may_spread(entry.value) {
      columns - entries_with(non_blank, entry.value, equal)
        >= if result is some(best) { best.row.entries.size } else { most_entries + 1 }
    }
  }

  fixed = non_blank.filter(entry => not may_spread(entry.value))
  proof count_by_spreading(non_blank, equal, may_spread)

  // A value that only ties may still win by its column, so it just has to beat one cell fewer.
  cells_to_tie = columns - most_entries
  winner = fixed[try commonest(fixed, cells_to_tie - 1, equal)]

  // At least half of the row is listed, so it's cheap to write it out.
  cells = written_out(non_blank, columns, blank)
  proof count_cells(cells, non_blank, blank, winner.value, equal)
  Candidate { row: all_but(cells, winner.value, equal), first_column: winner.column }
}

fn written_out<T: Owned + Copy>(entries: [Entry<T>], columns: Size, blank: T) -> List<T> {
  proved require is_ordered(entries), every entry in entries { entry.column < columns }
  claim result.size == columns
  claim every entry in entries { identical(result[entry.column], entry.value) }
  claim every column in 0..columns {
    has_column(entries, column) or identical(result[column], blank)
  }

  var cells = List.filled(columns, blank)
  for entry in entries { cells[entry.column] = entry.value }
  cells
}

// Returns a row that has an entry for each cell that isn't equal to the default.
fn all_but<T: Owned + Copy>(cells: [T], default: T, equal: pure fn(T, T) -> Bool) -> Row<T> {
  claim result.is_valid(cells.size)
  claim every column, value in cells { result.has_cell(column, value, equal) }
  claim identical(result.default, default)
  claim result.entries.size == cells.size - times_in(cells, default, equal)
  claim every entry in result.entries { not equal(entry.value, default) }
  claim if is_commonest(cells, default, equal) { result.has_best_default(cells.size, equal) }

  var entries = List<Entry<T>>()
  for column, value in cells {
    invariant every entry in entries {
      entry.column < column and identical(entry.value, cells[entry.column])
    }

    invariant every other in cells {
      entries_with(entries, other, equal) <= times_in(cells[..column], other, equal)
    }

    if not equal(value, default) { entries.push(Entry { column, value }) }
  }

  Row { default, entries }
}

// How often a value occurs, and the position of the first entry that has it.
type Tally { first: Size, count: Int }

// Returns the position of the first entry with the commonest value, if that occurs more than
// `to_beat` times.
fn commonest<T: Owned>(entries: [Entry<T>], to_beat: Int, equal: pure fn(T, T) -> Bool) -> Size? {
  claim if result is some(first) { first < entries.size }
  claim if is_equivalence(equal) {
    if result is some(first) {
      entries_with(entries, entries[first].value, equal) > to_beat and every entry in entries {
        entries_with(entries, entry.value, equal)
          <= entries_with(entries, entries[first].value, equal)
      }
    } else {
      every entry in entries { entries_with(entries, entry.value, equal) <= to_beat }
    }
  }

  if entries.size <= to_beat { return none }
  if majority(entries, equal) is some(tally) {
    prove every entry in entries {
      if is_equivalence(equal) { entries_with(entries, entry.value, equal) <= tally.count }
    } by {
      counts_overlap(
        entries,
        each => equal(each.value, entry.value),
        each => equal(each.value, entries[tally.first].value),
      )
      counts_agree(entries, entry.value, entries[tally.first].value, equal)
    }

    return if tally.count > to_beat { tally.first } else { none }
  }

  // Values can't be hashed or sorted, so each is compared with each distinct one.
  var tallies = List<Tally>()
  for at, entry in entries {
    invariant every tally in tallies { tally.first < at and 0 <= tally.count <= at }
    invariant if is_equivalence(equal) { are_tallies(tallies, entries, at, equal) }

    if tallies.find_where(tally => equal(entry.value, entries[tally.first].value)) is some(seen) {
      tallies[seen].count += 1
    } else {
      tallies.push(Tally { first: at, count: 1 })
    }
  }

  var winner: Size? = none, most = to_beat
  prove every entry in entries {
    if is_equivalence(equal) {
      any tally in tallies { tally.count == entries_with(entries, entry.value, equal) }
    }
  } by {
    prove every tally in tallies {
      if equal(entry.value, entries[tally.first].value) {
        tally.count == entries_with(entries, entry.value, equal)
      }
    } by {
      counts_agree(entries, entry.value, entries[tally.first].value, equal)
    }
  }

  for at, tally in tallies {
    invariant every done in tallies[..at] { done.count <= most }
    invariant if winner is some(first) {
      most > to_beat and any each in tallies { each.first == first and each.count == most }
    } else {
      most == to_beat
    }

    if tally.count > most { (winner, most) = (tally.first, tally.count) }
  }

  winner
}

// Finds the value that over half of the entries have, if there is one, in linear time. This is
// Boyer and Moore's vote, in which only such a value is sure to outlast all the others.
fn majority<T: Owned>(entries: [Entry<T>], equal: pure fn(T, T) -> Bool) -> Tally? {
  claim if result is some(tally) {
    tally.first < entries.size and tally.count > entries.size / 2
  }

  claim if is_equivalence(equal) and result is some(tally) {
    tally.count == entries_with(entries, entries[tally.first].value, equal)
  }

  var leader = 0, lead = 0
  for at, entry in entries {
    if lead == 0 { leader = at }
    lead += if equal(entry.value, entries[leader].value) { 1 } else { -1 }
  }

  first = try entries.find_where(entry => equal(entry.value, entries[leader].value))
  count = entries.count(entry => equal(entry.value, entries[leader].value))
  if count > entries.size / 2 { Tally { first, count } } else { none }
}

// Whether what the row holds in this column stands for the value.
pub spec fn Row.has_cell(self, column: Int, value: T, equal: pure fn(T, T) -> Bool) -> Bool {
  if has_column(@entries, column) {
    has_value(@entries, column, value, equal)
  } else {
    stands_for(@default, value, equal)
  }
}

// Whether the entries go from left to right, and are all inside a row of this width.
pub spec fn Row.is_valid(self, columns: Int) -> Bool {
  is_ordered(@entries) and every entry in @entries { entry.column < columns }
}

pub spec fn times_in<T: Exact>(cells: [T], value: T, equal: pure fn(T, T) -> Bool) -> Int {
  cells.count(cell => equal(cell, value))
}

// Whether none of the cells has a value that occurs more often than this one.
pub spec fn is_commonest<T: Exact>(cells: [T], value: T, equal: pure fn(T, T) -> Bool) -> Bool {
  every other in cells {
    times_in(cells, other, equal) <= times_in(cells, value, equal)
  }
}

spec fn entries_with<T: Owned>(entries: [Entry<T>], value: T, equal: pure fn(T, T) -> Bool) -> Int {
  entries.count(entry => equal(entry.value, value))
}

// Whether no entry has the default, and no value has more entries than the default has cells.
pub spec fn Row.has_best_default(self, columns: Int, equal: pure fn(T, T) -> Bool) -> Bool {
  every entry in @entries {
    not equal(entry.value, @default)
      and entries_with(@entries, entry.value, equal) <= columns - @entries.size
  }
}

// Whether `equal` is an equivalence, and `may_spread` agrees on equal values.
spec fn are_lawful<T: Owned>(equal: pure fn(T, T) -> Bool, may_spread: pure fn(T) -> Bool) -> Bool {
  is_equivalence(equal) and every a: T {
    every b: T {
      if equal(a, b) { may_spread(a) == may_spread(b) }
    }
  }
}

// How many of a compact row's cells wouldn't read as this default.
spec fn entries_left<T: Owned>(
  listed: [Entry<T>],
  columns: Int,
  default: T,
  blank: T,
  equal: pure fn(T, T) -> Bool,
  may_spread: pure fn(T) -> Bool,
) -> Int {
  covers_unlisted = may_spread(default) or equal(default, blank)
  (if covers_unlisted { listed.size } else { columns }) - entries_with(listed, default, equal)
}
