// Compares `pack_compact` with a slow, plain packer. Values are equal if their keys are, and each
// cell has its own origin, so `==` on two tables also sees which of the equal values is stored.

import random
import sparsetable { Cell, CompactTable, no_owner, pack, pack_compact }

data Value { key: Int, origin: Int }

const blank = Value { key: 0, origin: -1 }

// A cell that isn't listed is none. The values that may spread are those with the given keys.
type Grid { columns: Size, rows: List<List<Value?>>, spreading: List<Int> }

fn Grid.may_spread(self, value: Value) -> Bool { @spreading.has(value.key) }

// Lists the cells in a random order, and some of them twice.
fn Grid.cells(self, edit rng: random.Rng) -> List<Cell<Value>> {
  var cells = List<Cell<Value>>()
  for row, line in @rows {
    for column, listed in line {
      value = listed else continue
      cells.push(Cell { row, column, value })
      if rng.below(8) == 0 { cells.push(Cell { row, column, value }) }
    }
  }

  rng.shuffle(edit cells)
  cells
}

// The columns and values of the cells that wouldn't read as this default.
fn Grid.entries(self, row: Int, default: Value) -> List<(Int, Value)> {
  var entries = List<(Int, Value)>()
  for column, listed in @rows[row] {
    value = listed else if @may_spread(default) { default } else { blank }
    stored = if value.key == blank.key and not @may_spread(default) { blank } else { value }
    if value.key != default.key { entries.push((column, stored)) }
  }

  entries
}

fn Grid.default(self, row: Int) -> Value {
  var best = blank
  for value in @rows[row].filter_map(listed => listed) {
    if @entries(row, value).size < @entries(row, best).size { best = value }
  }

  best
}

fn plain_pack(grid: Grid) -> CompactTable<Value> {
  defaults = List.filled_by(grid.rows.size, row => grid.default(row))
  stored = List.filled_by(grid.rows.size, row => grid.entries(row, defaults[row]))
  keys = stored.map(entries => entries.map(((column, value)) => (column, value.key)))
  row_sets = keys.map(mine => i32(keys.find(mine) else panic("a row is like itself")))

  var offsets = List<sparsetable.Offset>.filled(grid.rows.size, 0)
  var slot_sets = List<i32>(), values = List<Value>()
  for fullness in reverse 1..=grid.columns {
    for row, entries in stored {
      if entries.size != fullness { continue }
      if row_sets[row] != row {
        offsets[row] = offsets[row_sets[row]]
        continue
      }

      var offset = -entries[0].0
      while entries.any(entry => (slot_sets.get(offset + entry.0) else -1) != -1) { offset += 1 }
      offsets[row] = offset
      for (column, value) in entries {
        slot_sets.grow_to(offset + column + 1, no_owner)
        values.grow_to(offset + column + 1, blank)
        slot_sets[offset + column] = i32(row)
        values[offset + column] = value
      }
    }
  }

  CompactTable { columns: grid.columns, defaults, offsets, row_sets, slot_sets, values }
}

fn Grid.packed(self, cells: [Cell<Value>]) -> CompactTable<Value> {
  pack_compact(@rows.size, @columns, cells, blank, (a, b) => a.key == b.key, a => @may_spread(a))
}

fn check(grid: Grid, edit rng: random.Rng) {
  cells = grid.cells(edit rng)
  packed = grid.packed(cells)

  // The plain packer never sees the list of cells, so this also shows that their order is ignored.
  expect packed == plain_pack(grid)

  ordinary = pack(grid.rows.size, grid.columns, cells, blank, (a, b) => a.key == b.key)
  for row, line in grid.rows {
    alone = grid.packed(cells.filter(cell => cell.row == row))
    for column, listed in line {
      found = packed.get(row, column) else panic("the cell is in the table")
      expect if listed is some(value) {
        found.key == value.key
      } else {
        found.key == blank.key or (grid.may_spread(found) and line.has(found))
      }

      expect alone.get(row, column)?.key == found.key
      expect not grid.spreading.is_empty() or ordinary.get(row, column)?.key == found.key
    }
  }
}

// A negative key stands for a cell that isn't listed.
fn grid_of(keys: [List<Int>], columns: Size, spreading: [Int]) -> Grid {
  rows = List.filled_by(keys.size, row => {
    List<Value?>.filled_by(columns, column => {
      key = keys[row][column]
      if key < 0 { none } else { Value { key, origin: row * columns + column } }
    })
  })

  Grid { columns, rows, spreading: copy spreading }
}

test "every row of six columns, with two values that may spread and two that can't" {
  var rng = random.new(1)
  for number in 0..6.pow(6) {
    keys = List.filled_by(6, place => number / 6.pow(place) % 6 - 1)
    check(grid_of([keys], 6, [1, 2]), edit rng)
  }
}

type RowCount = Int where 0 <= it <= 30
type ColumnCount = Int where 0 <= it <= 24
type Key = Int where 0 <= it <= 4

// Half of the rows are a row above with a change or two, so that many are alike, or nearly so.
fn random_keys(rows: Size, columns: Size, edit rng: random.Rng) -> List<List<Int>> {
  var keys = List<List<Int>>()
  for row in 0..rows {
    if row > 0 and columns > 0 and rng.below(2) == 0 {
      var line = copy keys[rng.below(row)]
      for _ in 0..rng.below(3) { line[rng.below(columns)] = rng.below(6) - 1 }
      keys.push(line)
    } else {
      background = if rng.below(2) == 0 { -1 } else { rng.below(5) }
      rarity = 1 << rng.below(4)
      keys.push(List.filled_by(columns, _ => {
        if rng.below(rarity) == 0 { rng.below(6) - 1 } else { background }
      }))
    }
  }

  keys
}

test "random compact tables" (rows: RowCount, columns: ColumnCount, spreading: [Key], seed: u32) {
  var rng = random.new(seed)
  check(grid_of(random_keys(rows, columns, edit rng), columns, spreading.map(key => key)), edit rng)
}

test "a compact table of hundreds of rows" {
  var rng = random.new(1)
  spreading: List<Int> = each([], [1, 2], [0, 3])
  check(grid_of(random_keys(400, 20, edit rng), 20, spreading), edit rng)
}

test "of a cell's equal values, a compact table uses the first that's listed" (seed: u32) {
  var rng = random.new(seed)
  grid = grid_of(random_keys(6, 12, edit rng), 12, [1, 2])
  firsts = grid.cells(edit rng)
  repeats = firsts.map(cell => Cell { ..cell, value: Value { ..cell.value, origin: -2 } })
  expect grid.packed(firsts + repeats) == plain_pack(grid)
}
