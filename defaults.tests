// Takes a row with a character for each cell, where "." is the blank and " " is a cell that wasn't
// given. Returns its default, and a picture of the entries that are stored.
fn split(picture: Str) -> (Text, Text) {
  var filled = List<Entry<u8>>()
  for column, value in picture.bytes {
    if value != ' ' { filled.push(Entry { column, value }) }
  }

  row = with_default(filled, picture.size, '.', (a, b) => a == b)
  var stored = List.filled(picture.size, u8('_'))
  for entry in row.entries { stored[entry.column] = entry.value }
  ("{Char(row.default)}", stored.utf8_lossy())
}

test "a row that's mostly blank stores what's filled" {
  expect split(" a  b") == (".", "_a__b")
  expect split("   ") == (".", "___")
  expect split("") == (".", "")
}

test "a row that's mostly one value stores the others, and its blanks" {
  expect split("xx xax") == ("x", "__._a_")
  expect split("xxx") == ("x", "___")
}

test "the commonest value needn't fill half of the row" {
  expect split("abxc xdx") == ("x", "ab_c._d_")
}

test "the blank wins a tie, and otherwise the leftmost value does" {
  expect split("aa  ") == (".", "aa__")
  expect split("baab ") == ("b", "_aa_.")
}

test "blanks count together, whether they were given or left out" {
  expect split("aa. ") == (".", "aa__")
  expect split("aa..") == (".", "aa__")
}

test "a value that has most of the entries still has to beat the blanks" {
  expect split("abbb   ") == (".", "abbb___")
  expect split("abbb  ") == ("b", "a___..")
}

test "a long row that's mostly one value doesn't take quadratic time" {
  // Comparing each value with each distinct one would take billions of steps.
  filled = List.filled_by(500_000, column => Entry { column, value: min(column, 200_000) })
  row = with_default(filled, 500_000, -1, (a, b) => a == b)
  expect row.default == 200_000 and row.entries.size == 200_000
}
