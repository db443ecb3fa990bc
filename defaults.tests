// Takes a row with a character for each cell, where "." is the blank and " " is a cell that wasn't
// given. Returns its default, and a picture of the entries that are stored.
fn split(picture: Str) -> (Text, Text) {
  drawn(with_default(listed_in(picture), picture.size, '.', (a, b) => a == b), picture.size)
}

// The same for a compact table, in which the digits may spread.
fn split_compact(picture: Str) -> (Text, Text) {
  listed = listed_in(picture)
  row = with_compact_default(listed, picture.size, '.', (a, b) => a == b, a => a.is_digit())
  drawn(row, picture.size)
}

fn listed_in(picture: Str) -> List<Entry<u8>> {
  var listed = List<Entry<u8>>()
  for column, value in picture.bytes {
    if value != ' ' { listed.push(Entry { column, value }) }
  }

  listed
}

fn drawn(row: Row<u8>, columns: Size) -> (Text, Text) {
  var stored = List.filled(columns, u8('_'))
  for entry in row.entries { stored[entry.column] = entry.value }
  ("{Char(row.default)}", stored.utf8_lossy())
}

test "a row that's mostly blank stores what's listed" {
  expect split(" a  b") == (".", "_a__b")
  expect split("   ") == (".", "___")
  expect split("") == (".", "")
}

test "a row that's mostly one value stores the others, and its blanks" {
  expect split("xx xax") == ("x", "__._a_")
  expect split("xxx") == ("x", "___")
}

test "the commonest value needn't fill half of the row" {
  expect split("abxc xdx") == ("x", "ab_c._d_")
}

test "the blank wins a tie, and otherwise the leftmost value does" {
  expect split("aa  ") == (".", "aa__")
  expect split("baab ") == ("b", "_aa_.")
}

test "blanks count together, whether they were given or left out" {
  expect split("aa. ") == (".", "aa__")
  expect split("aa..") == (".", "aa__")
}

test "a value that has most of the entries still has to beat the blanks" {
  expect split("abbb   ") == (".", "abbb___")
  expect split("abbb  ") == ("b", "a___..")
}

test "a long row that's mostly one value doesn't take quadratic time" {
  // Comparing each value with each distinct one would take billions of steps.
  listed = List.filled_by(500_000, column => Entry { column, value: min(column, 200_000) })
  row = with_default(listed, 500_000, -1, (a, b) => a == b)
  expect row.default == 200_000 and row.entries.size == 200_000
}

test "a value that may spread covers the unlisted cells, but not a listed blank" {
  expect split_compact("a 1   ") == ("1", "a_____")
  expect split_compact("1.1 a") == ("1", "_.__a")
  expect split_compact("1 22  ") == ("2", "1_____")
}

test "a value that can't spread may be the default, and the unlisted cells then need entries" {
  expect split_compact("aaaa1 ") == ("a", "____1.")
  expect split_compact("aaa  ") == ("a", "___..")
  expect split_compact("aa   ") == (".", "aa___")
}

test "in a compact row, the blank wins a tie" {
  expect split_compact("1.   ") == (".", "1____")
  expect split_compact("aa. ") == (".", "aa__")
  expect split_compact("a.") == (".", "a_")
  expect split_compact("") == (".", "")
}

test "in a compact row, the leftmost wins any other tie, whether or not it may spread" {
  expect split_compact("2112 ") == ("2", "_11__")
  expect split_compact("baab ") == ("b", "_aa_.")
  expect split_compact("aaa1  ") == ("a", "___1..")
  expect split_compact("1aaa  ") == ("1", "_aaa__")
}

test "a wide row of distinct values that can't spread doesn't take quadratic time" {
  listed = List.filled_by(200_000, column => Entry { column, value: column })
  row = with_compact_default(listed, 1 << 56, -1, (a, b) => a == b, value => value == 7)
  expect row.default == 7 and row.entries.size == 199_999
}
