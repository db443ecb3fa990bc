// Chooses a row's default, and finds the entries that have to be stored beside it.

import ./input { Entry }

// A row holds its default in every column that has no entry. The entries go from left to right.
pub data Row<T: Owned> { default: T, entries: List<Entry<T>> }

// Makes a row's commonest value its default. The blank wins a tie, and otherwise the leftmost does.
pub fn with_default<T: Owned + Copy>(
  take filled: List<Entry<T>>,
  columns: Size,
  blank: T,
  equal: pure fn(T, T) -> Bool,
) -> Row<T> {
  // A cell that's filled with the blank has to pack like one that was left out.
  filled.retain(entry => not equal(entry.value, blank))

  winner = commonest(filled, columns - filled.size, equal)
    else return Row { default: blank, entries: filled }

  // The blanks now need entries too. Over half of the row is filled, so it's cheap to write it out.
  default = copy filled[winner].value
  var cells = List.filled(columns, blank)
  for entry in take filled { cells[entry.column] = entry.value }

  var entries = List<Entry<T>>()
  for column, value in take cells {
    if not equal(value, default) { entries.push(Entry { column, value }) }
  }

  Row { default, entries }
}

// How often a value occurs, and the position of the first entry that has it.
type Tally { first: Size, count: Int }

// Returns the position of the first entry with the commonest value, if that occurs more than
// `to_beat` times. Values can't be hashed or sorted, so each is compared with each distinct one.
fn commonest<T: Owned>(entries: [Entry<T>], to_beat: Int, equal: pure fn(T, T) -> Bool) -> Size? {
  if entries.size <= to_beat { return none }

  var tallies = List<Tally>()
  for at, entry in entries {
    if tallies.find_where(tally => equal(entry.value, entries[tally.first].value)) is some(seen) {
      tallies[seen].count += 1
    } else {
      tallies.push(Tally { first: at, count: 1 })
    }
  }

  var winner: Size? = none, most = to_beat
  for tally in tallies {
    if tally.count > most { (winner, most) = (tally.first, tally.count) }
  }

  winner
}
