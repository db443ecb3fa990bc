// Compares `pack_compact` with a table that's written out in full, and with a slow, plain packer.

import random
import sparsetable { Cell, pack }
import ./keyed { Value, blank }
import ./plain_compact { Grid, grid_of, plain_pack, random_keys }

fn check(grid: Grid, edit rng: random.Rng) {
  cells = grid.cells(edit rng)
  compact = grid.compact(cells)

  // The plain packer never sees the list of cells, so this also shows that their order is ignored.
  expect compact == plain_pack(grid)

  ordinary = pack(grid.rows.size, grid.columns, cells, blank, (a, b) => a.key == b.key)
  for row, line in grid.rows {
    alone = grid.compact(cells.filter(cell => cell.row == row))
    for column, listed in line {
      found = compact.get(row, column) else panic("the cell is in the table")
      expect if listed is some(value) {
        found.key == value.key
      } else {
        found.key == blank.key or (grid.may_spread(found) and line.has(found))
      }

      expect alone.get(row, column)?.key == found.key
      expect not grid.spreading.is_empty() or ordinary.get(row, column)?.key == found.key
    }
  }
}

test "every row of six columns, with two values that may spread and two that can't" {
  var rng = random.new(1)
  for number in 0..6.pow(6) {
    keys = List.filled_by(6, place => number / 6.pow(place) % 6 - 1)
    check(grid_of([keys], 6, [1, 2]), edit rng)
  }
}

type RowCount = Int where 0 <= it <= 30
type ColumnCount = Int where 0 <= it <= 24
type Key = Int where 0 <= it <= 4

test "random compact tables" (rows: RowCount, columns: ColumnCount, spreading: [Key], seed: u32) {
  var rng = random.new(seed)
  check(grid_of(random_keys(rows, columns, edit rng), columns, spreading.map(key => key)), edit rng)
}

test "a compact table of hundreds of rows" {
  var rng = random.new(1)
  spreading: List<Int> = each([], [1, 2], [0, 3])
  check(grid_of(random_keys(400, 20, edit rng), 20, spreading), edit rng)
}

test "of a cell's equal values, a compact table uses the first that's listed" (seed: u32) {
  var rng = random.new(seed)
  grid = grid_of(random_keys(6, 12, edit rng), 12, [1, 2])
  firsts = grid.cells(edit rng)
  repeats = firsts.map(cell => Cell { ..cell, value: Value { ..cell.value, origin: -2 } })
  expect grid.compact(firsts + repeats) == plain_pack(grid)
}
