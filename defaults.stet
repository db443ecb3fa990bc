// Chooses a row's default, and finds the entries that have to be stored beside it.

import ./input { Entry, has_column, has_value, is_ordered, stands_for }

// A row holds its default in every column that has no entry. The entries go from left to right.
pub data Row<T: Owned> { default: T, entries: List<Entry<T>> }

// Makes a row's commonest value its default. The blank wins a tie, and otherwise the leftmost does.
pub fn with_default<T: Owned + Copy>(
  take filled: List<Entry<T>>,
  columns: Size,
  blank: T,
  equal: pure fn(T, T) -> Bool,
) -> Row<T> {
  proved require is_ordered(filled), every entry in filled { entry.column < columns }
  claim never panics
  claim result.is_valid(columns)
  claim every entry in old filled { result.has_cell(entry.column, entry.value, equal) }
  claim every column in 0..columns {
    has_column(old filled, column) or result.has_cell(column, blank, equal)
  }

  // A cell that's filled with the blank has to pack like one that was left out.
  filled.retain(entry => not equal(entry.value, blank))

  winner = commonest(filled, columns - filled.size, equal)
    else return Row { default: blank, entries: filled }

  // The blanks now need entries too. Over half of the row is filled, so it's cheap to write it out.
  all_but(written_out(filled, columns, blank), filled[winner].value, equal)
}

fn written_out<T: Owned + Copy>(filled: [Entry<T>], columns: Size, blank: T) -> List<T> {
  proved require is_ordered(filled), every entry in filled { entry.column < columns }
  claim result.size == columns
  claim every entry in filled { identical(result[entry.column], entry.value) }
  claim every column in 0..columns {
    has_column(filled, column) or identical(result[column], blank)
  }

  var cells = List.filled(columns, blank)
  for entry in filled { cells[entry.column] = entry.value }
  cells
}

// Returns a row that has an entry for each cell that isn't equal to the default.
fn all_but<T: Owned + Copy>(cells: [T], default: T, equal: pure fn(T, T) -> Bool) -> Row<T> {
  claim result.is_valid(cells.size)
  claim every column, value in cells { result.has_cell(column, value, equal) }

  var entries = List<Entry<T>>()
  for column, value in cells {
    invariant every entry in entries {
      entry.column < column and identical(entry.value, cells[entry.column])
    }

    if not equal(value, default) { entries.push(Entry { column, value }) }
  }

  Row { default, entries }
}

// How often a value occurs, and the position of the first entry that has it.
type Tally { first: Size, count: Int }

// Returns the position of the first entry with the commonest value, if that occurs more than
// `to_beat` times.
fn commonest<T: Owned>(entries: [Entry<T>], to_beat: Int, equal: pure fn(T, T) -> Bool) -> Size? {
  claim if result is some(first) { first < entries.size }

  if entries.size <= to_beat { return none }
  if majority(entries, equal) is some(tally) {
    return if tally.count > to_beat { tally.first } else { none }
  }

  // Values can't be hashed or sorted, so each is compared with each distinct one.
  var tallies = List<Tally>()
  for at, entry in entries {
    invariant every tally in tallies { tally.first < at and 0 <= tally.count <= at }

    if tallies.find_where(tally => equal(entry.value, entries[tally.first].value)) is some(seen) {
      tallies[seen].count += 1
    } else {
      tallies.push(Tally { first: at, count: 1 })
    }
  }

  var winner: Size? = none, most = to_beat
  for tally in tallies {
    if tally.count > most { (winner, most) = (tally.first, tally.count) }
  }

  winner
}

// Finds the value that over half of the entries have, if there is one, in linear time. This is
// Boyer and Moore's vote, in which only such a value is sure to outlast all the others.
fn majority<T: Owned>(entries: [Entry<T>], equal: pure fn(T, T) -> Bool) -> Tally? {
  var leader = 0, lead = 0
  for at, entry in entries {
    if lead == 0 { leader = at }
    lead += if equal(entry.value, entries[leader].value) { 1 } else { -1 }
  }

  first = try entries.find_where(entry => equal(entry.value, entries[leader].value))
  count = entries.count(entry => equal(entry.value, entries[leader].value))
  if count > entries.size / 2 { Tally { first, count } } else { none }
}

// Whether what the row holds in this column stands for the value.
pub spec fn Row.has_cell(self, column: Int, value: T, equal: pure fn(T, T) -> Bool) -> Bool {
  if has_column(@entries, column) {
    has_value(@entries, column, value, equal)
  } else {
    stands_for(@default, value, equal)
  }
}

// Whether the entries go from left to right, and are all inside a row of this width.
pub spec fn Row.is_valid(self, columns: Int) -> Bool {
  is_ordered(@entries) and every entry in @entries { entry.column < columns }
}
