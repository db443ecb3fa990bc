// Takes rows with a character for each entry, and "_" in the other columns. Case is ignored.
fn topmost_in(pictures: [Str]) -> List<Size> {
  var rows = List<Row<u8>>()
  for picture in pictures {
    var entries = List<Entry<u8>>()
    for column, value in picture.bytes {
      if value != '_' { entries.push(Entry { column, value }) }
    }

    rows.push(Row { default: u8.wrap(rows.size), entries })
  }

  topmost_alike(rows, (a, b) => a.lower_ascii() == b.lower_ascii())
}

test "rows are alike if they have equal values in the same columns, whatever their defaults" {
  expect topmost_in(["a_b", "___", "A_B", "___", "a_b"]) == [0, 1, 0, 1, 0]
  expect topmost_in([]).is_empty()
}

test "rows aren't alike if one is shifted, or has an entry more" {
  expect topmost_in(["ab_", "_ab", "a_b", "abc", "a__"]) == [0, 1, 2, 3, 4]
}

test "rows that part from the first at the same entry are still told apart" {
  expect topmost_in(["aaa", "aba", "abb", "aca", "bbb", "abb", "aca", "aab", "aba"])
    == [0, 1, 2, 3, 4, 2, 3, 7, 1]
}

type Letter = a | b | c
type Line = (Letter, Letter?, Letter, Letter)

test "each row gets the first that's like it" (lines: List<Line>) {
  pictures = lines.map(((p, q, r, s)) => "{p.name}{q?.name else "_"}{r.name}{s.name}")
  for row, top in topmost_in(pictures.map(picture => picture[..])) {
    expect pictures.find(pictures[row]) == top
  }
}

test "long rows that only differ at the end aren't compared in full, pair by pair" {
  // That would take 4 * 10^9 steps.
  rows = List.filled_by(2_000, row => Row {
    default: 0,
    entries: List.filled_by(2_000, column => Entry { column, value: column / 1_999 * row }),
  })

  expect topmost_alike(rows, (a, b) => a == b) == List<Size>.filled_by(2_000, row => row)
}
