// Reorders the cells under a test that calls different values equal.

import random
import sparsetable { Cell, Table, pack }
import ./keyed { Value, blank }

fn pack_by_key(rows: Int, columns: Int, cells: [Cell<Value>]) -> Table<Value> {
  pack(rows, columns, cells, blank, (a, b) => a.key == b.key)
}

// Lists every cell in reading order, with its place in that order as its origin.
fn cells_of(keys: [Int], columns: Int) -> List<Cell<Value>> {
  List.filled_by(keys.size, at => {
    Cell { row: at / columns, column: at % columns, value: Value { key: keys[at], origin: at } }
  })
}

// Each number below the factorial of the list's size gives a different order.
fn nth_order(cells: [Cell<Value>], number: Int) -> List<Cell<Value>> {
  var left = copy cells, ordered = List<Cell<Value>>(), rest = number
  for size in reverse 1..=cells.size {
    ordered.push(left.remove(rest % size))
    rest /= size
  }

  ordered
}

test "every order of every row of five columns and three keys" {
  for number in 0..3.pow(5) {
    cells = cells_of(List.filled_by(5, place => number / 3.pow(place) % 3), 5)
    expected = pack_by_key(1, 5, cells)
    for order in 0..120 {
      expect pack_by_key(1, 5, nth_order(cells, order)) == expected
    }
  }
}

test "the leftmost of the equal values is the default, with a majority or without" {
  keys = each([2, 1, 1, 1, 0], [3, 1, 2, 1, 4], [3, 1, 2, 2, 1])
  packed = pack_by_key(1, 5, nth_order(cells_of(keys, 5), each(0, 57, 119)))
  expect packed.defaults == [Value { key: 1, origin: 1 }]
}

type RowCount = Int where 1 <= it <= 12
type ColumnCount = Int where 1 <= it <= 60

test "shuffling, repeating and leaving out blanks change nothing" (
  rows: RowCount,
  columns: ColumnCount,
  seed: u32,
) {
  var rng = random.new(seed), keys = List<Int>()
  for _ in 0..rows {
    background = rng.below(3)
    rarity = 1 << rng.below(4)
    for _ in 0..columns {
      keys.push(if rng.below(rarity) == 0 { rng.below(5) } else { background })
    }
  }

  cells = cells_of(keys, columns)
  var others = List<Cell<Value>>()
  for cell in cells {
    if cell.value.key != blank.key { others.push(cell) }
    if rng.below(4) == 0 { others.push(cell) }
  }

  rng.shuffle(edit others)
  expect pack_by_key(rows, columns, others) == pack_by_key(rows, columns, cells)
}

test "of a cell's equal values, the first that's listed is used" (columns: ColumnCount, seed: u32) {
  // Each cell is listed five times, which makes a row long enough to show a sort that isn't stable.
  var rng = random.new(seed), cells = List<Cell<Value>>()
  for origin in 0..5 * columns {
    column = origin % columns
    cells.push(Cell { row: 0, column, value: Value { key: column % 7, origin } })
  }

  rng.shuffle(edit cells)
  var seen = Set<Int>(), firsts = List<Cell<Value>>()
  for cell in cells {
    if not seen.has(cell.column) { firsts.push(cell) }
    seen.add(cell.column)
  }

  expect pack_by_key(1, columns, cells) == pack_by_key(1, columns, firsts)
}
