// Compares `pack_compact` and `change_cell` with a slow, plain packer. Values are equal if their
// keys are, and each cell has its own origin, so `==` on two tables also sees which of the equal
// values is stored.

import bytes
import json
import random
import sparsetable {
  Cell, CompactTable, Offset, Position, change_cell, no_owner, pack, pack_compact,
}

data Value { key: Int, origin: Int }

Value is json.Json
Value is bytes.Bytes

const blank = Value { key: 0, origin: -1 }

// A cell that isn't listed is none. The values that may spread are those with the given keys.
type Grid { columns: Size, rows: List<List<Value?>>, spreading: List<Int> }

fn Grid.may_spread(self, value: Value) -> Bool { @spreading.has(value.key) }

// Lists the cells in a random order, and some of them twice.
fn Grid.cells(self, edit rng: random.Rng) -> List<Cell<Value>> {
  var cells = List<Cell<Value>>()
  for row, line in @rows {
    for column, listed in line {
      value = listed else continue
      cells.push(Cell { row, column, value })
      if rng.below(8) == 0 { cells.push(Cell { row, column, value }) }
    }
  }

  rng.shuffle(edit cells)
  cells
}

// The columns and values of the cells that wouldn't read as this default.
fn Grid.entries(self, row: Int, default: Value) -> List<(Int, Value)> {
  var entries = List<(Int, Value)>()
  for column, listed in @rows[row] {
    value = listed else if @may_spread(default) { default } else { blank }
    stored = if value.key == blank.key and not @may_spread(default) { blank } else { value }
    if value.key != default.key { entries.push((column, stored)) }
  }

  entries
}

fn Grid.default(self, row: Int) -> Value {
  var best = blank
  for value in @rows[row].filter_map(listed => listed) {
    if @entries(row, value).size < @entries(row, best).size { best = value }
  }

  best
}

fn plain_pack(grid: Grid) -> CompactTable<Value> {
  defaults = List.filled_by(grid.rows.size, row => grid.default(row))
  stored = List.filled_by(grid.rows.size, row => grid.entries(row, defaults[row]))
  plain_lay_out(grid.columns, defaults, stored, sets_by(stored.map(keys_of)))
}

fn keys_of(entries: List<(Int, Value)>) -> List<(Int, Int)> {
  entries.map(((column, value)) => (column, value.key))
}

// Gives each row the number of the topmost that has its label.
fn sets_by<Label: Equal>(labels: [Label]) -> List<i32> {
  labels.map(mine => i32(labels.find(mine) else panic("a row is like itself")))
}

fn plain_lay_out(
  columns: Size,
  take defaults: List<Value>,
  stored: [List<(Int, Value)>],
  take row_sets: List<i32>,
) -> CompactTable<Value> {
  var offsets = List<Offset>.filled(stored.size, 0)
  var slot_sets = List<i32>(), values = List<Value>()
  for fullness in reverse 1..=columns {
    for row, entries in stored {
      if entries.size != fullness { continue }
      if row_sets[row] != row {
        offsets[row] = offsets[row_sets[row]]
        continue
      }

      var offset = -entries[0].0
      while entries.any(entry => (slot_sets.get(offset + entry.0) else -1) != -1) { offset += 1 }
      offsets[row] = offset
      for (column, value) in entries {
        slot_sets.grow_to(offset + column + 1, no_owner)
        values.grow_to(offset + column + 1, blank)
        slot_sets[offset + column] = i32(row)
        values[offset + column] = value
      }
    }
  }

  CompactTable { columns, defaults, offsets, row_sets, slot_sets, values }
}

fn Grid.packed(self, cells: [Cell<Value>]) -> CompactTable<Value> {
  pack_compact(@rows.size, @columns, cells, blank, (a, b) => a.key == b.key, a => @may_spread(a))
}

fn check(grid: Grid, edit rng: random.Rng) {
  cells = grid.cells(edit rng)
  packed = grid.packed(cells)

  // The plain packer never sees the list of cells, so this also shows that their order is ignored.
  expect packed == plain_pack(grid)

  ordinary = pack(grid.rows.size, grid.columns, cells, blank, (a, b) => a.key == b.key)
  for row, line in grid.rows {
    alone = grid.packed(cells.filter(cell => cell.row == row))
    for column, listed in line {
      found = packed.get(row, column) else panic("the cell is in the table")
      expect if listed is some(value) {
        found.key == value.key
      } else {
        found.key == blank.key or (grid.may_spread(found) and line.has(found))
      }

      expect alone.get(row, column)?.key == found.key
      expect not grid.spreading.is_empty() or ordinary.get(row, column)?.key == found.key
    }
  }
}

// A negative key stands for a cell that isn't listed.
fn grid_of(keys: [List<Int>], columns: Size, spreading: [Int]) -> Grid {
  rows = List.filled_by(keys.size, row => {
    List<Value?>.filled_by(columns, column => {
      key = keys[row][column]
      if key < 0 { none } else { Value { key, origin: row * columns + column } }
    })
  })

  Grid { columns, rows, spreading: copy spreading }
}

test "every row of six columns, with two values that may spread and two that can't" {
  var rng = random.new(1)
  for number in 0..6.pow(6) {
    keys = List.filled_by(6, place => number / 6.pow(place) % 6 - 1)
    check(grid_of([keys], 6, [1, 2]), edit rng)
  }
}

type RowCount = Int where 0 <= it <= 30
type ColumnCount = Int where 0 <= it <= 24
type Key = Int where 0 <= it <= 4

// Half of the rows are a row above with a change or two, so that many are alike, or nearly so.
fn random_keys(rows: Size, columns: Size, edit rng: random.Rng) -> List<List<Int>> {
  var keys = List<List<Int>>()
  for row in 0..rows {
    if row > 0 and columns > 0 and rng.below(2) == 0 {
      var line = copy keys[rng.below(row)]
      for _ in 0..rng.below(3) { line[rng.below(columns)] = rng.below(6) - 1 }
      keys.push(line)
    } else {
      background = if rng.below(2) == 0 { -1 } else { rng.below(5) }
      rarity = 1 << rng.below(4)
      keys.push(List.filled_by(columns, _ => {
        if rng.below(rarity) == 0 { rng.below(6) - 1 } else { background }
      }))
    }
  }

  keys
}

test "random compact tables" (rows: RowCount, columns: ColumnCount, spreading: [Key], seed: u32) {
  var rng = random.new(seed)
  check(grid_of(random_keys(rows, columns, edit rng), columns, spreading.map(key => key)), edit rng)
}

test "a compact table of hundreds of rows" {
  var rng = random.new(1)
  spreading: List<Int> = each([], [1, 2], [0, 3])
  check(grid_of(random_keys(400, 20, edit rng), 20, spreading), edit rng)
}

test "of a cell's equal values, a compact table uses the first that's listed" (seed: u32) {
  var rng = random.new(seed)
  grid = grid_of(random_keys(6, 12, edit rng), 12, [1, 2])
  firsts = grid.cells(edit rng)
  repeats = firsts.map(cell => Cell { ..cell, value: Value { ..cell.value, origin: -2 } })
  expect grid.packed(firsts + repeats) == plain_pack(grid)
}

// Looks for each cell's slot, and writes the new value over one. The other rows share as they did,
// and the changed one joins the topmost that has the same entries.
fn plain_change(packed: CompactTable<Value>, cell: Cell<Value>) -> CompactTable<Value> {
  if packed.get(cell.row, cell.column)?.key == cell.value.key { return packed }

  var stored = List.filled(packed.rows(), List<(Int, Value)>())
  for row, default in packed.defaults {
    for column in 0..packed.columns {
      slot = packed.offsets[row] + column
      if row == cell.row and column == cell.column {
        if cell.value.key != default.key { stored[row].push((column, cell.value)) }
      } else if packed.slot_sets.get(slot) == packed.row_sets[row] {
        stored[row].push((column, packed.values[slot]))
      }
    }
  }

  var labels = List<(i32, Int)?>.filled_by(packed.rows(), row => {
    (packed.row_sets[row], packed.offsets[row])
  })

  labels[cell.row] = none
  for other in 0..packed.rows() {
    if other != cell.row and keys_of(stored[other]) == keys_of(stored[cell.row]) {
      labels[cell.row] = labels[other]
      stored[cell.row] = stored[other]
      break
    }
  }

  plain_lay_out(packed.columns, packed.defaults, stored, sets_by(labels))
}

// Looks up every cell, and shares all the rows afresh, as packing would under the same defaults.
fn shared_afresh(packed: CompactTable<Value>) -> CompactTable<Value> {
  var stored = List.filled(packed.rows(), List<(Int, Value)>())
  for row, default in packed.defaults {
    for column in 0..packed.columns {
      value = packed.get(row, column) else panic("the cell is in the table")
      if value.key != default.key { stored[row].push((column, value)) }
    }
  }

  plain_lay_out(packed.columns, packed.defaults, stored, sets_by(stored.map(keys_of)))
}

fn keys_in(packed: CompactTable<Value>) -> List<List<Int?>> {
  List.filled_by(packed.rows(), row => {
    List.filled_by(packed.columns, column => packed.get(row, column)?.key)
  })
}

fn change(edit packed: CompactTable<Value>, cell: Cell<Value>) {
  change_cell(edit packed, cell.row, cell.column, cell.value, blank, (a, b) => a.key == b.key)
}

// Makes a run of random changes, some of them just outside the table.
fn check_changes(take packed: CompactTable<Value>, edit rng: random.Rng, is_damaged: Bool = false) {
  var keys = keys_in(packed)
  for step in 0..30 {
    row = rng.below(packed.rows() + 2) - 1
    column = rng.below(packed.columns + 2) - 1
    cell = Cell { row, column, value: Value { key: rng.below(6), origin: -2 - step } }
    before = copy packed
    if 0 <= row < packed.rows() and 0 <= column < packed.columns {
      change(edit packed, cell)
      keys[row][column] = cell.value.key
      expect packed == plain_change(before, cell)
      expect is_damaged or packed == shared_afresh(packed)
    } else {
      expect change(edit packed, cell) fails :outside(Position { row, column })
      expect packed == before
    }

    expect keys_in(packed) == keys
  }

  expect json.try_decode<CompactTable<Value>>(json.encode(packed)) == packed
  expect bytes.try_decode<CompactTable<Value>>(bytes.encode(packed)) == packed
}

// Narrow rows often come to have the same entries.
type FewColumns = Int where 0 <= it <= 6

test "random changes to a compact table" (rows: RowCount, columns: FewColumns, seed: u32) {
  var rng = random.new(seed)
  grid = grid_of(random_keys(rows, columns, edit rng), columns, [1, 2])
  check_changes(grid.packed(grid.cells(edit rng)), edit rng)
}

test "changes to a compact table of hundreds of rows" {
  var rng = random.new(1)
  grid = grid_of(random_keys(200, 20, edit rng), 20, [1, 2])
  check_changes(grid.packed(grid.cells(edit rng)), edit rng)
}

fn any_set(edit rng: random.Rng) -> i32 {
  [i32.min_value(), -2, no_owner, 0, 1, 2, i32.max_value()][rng.below(7)]
}

// The arrays have the right sizes, so they'd load, but are otherwise random.
fn damaged_table(rows: Size, columns: Size, edit rng: random.Rng) -> CompactTable<Value> {
  slots = rng.below(40)
  CompactTable {
    columns,
    defaults: List.filled_by(rows, row => Value { key: rng.below(4), origin: row }),
    offsets: List<Offset>.filled_by(rows, _ => match rng.below(10) {
      0 => -(1 << 56)
      1 => 1 << 56
      else => rng.below(slots + 12) - 6
    }),
    row_sets: List.filled_by(rows, _ => any_set(edit rng)),
    slot_sets: List.filled_by(slots, _ => any_set(edit rng)),
    values: List.filled_by(slots, slot => Value { key: rng.below(4), origin: rows + slot }),
  }
}

test "random changes to a damaged table" (rows: RowCount, columns: FewColumns, seed: u32) {
  var rng = random.new(seed)
  check_changes(damaged_table(rows, columns, edit rng), edit rng, is_damaged: true)
}

fn values_in(packed: CompactTable<Value>) -> List<List<Value?>> {
  List.filled_by(packed.rows(), row => {
    List<Value?>.filled_by(packed.columns, column => packed.get(row, column))
  })
}

// Each change has a new test, with a random answer for each pair of keys.
test "no test makes a change alter another row" (rows: RowCount, columns: FewColumns, seed: u32) {
  if rows == 0 or columns == 0 { return }
  var rng = random.new(seed)
  grid = grid_of(random_keys(rows, columns, edit rng), columns, [1, 2])
  var packed = each(grid.packed(grid.cells(edit rng)), damaged_table(rows, columns, edit rng))
  for step in 0..30 {
    answers = List.filled_by(36, _ => rng.below(2) == 0)
    (row, column) = (rng.below(rows), rng.below(columns))
    value = Value { key: rng.below(6), origin: -2 - step }
    var expected = values_in(packed)
    change_cell(edit packed, row, column, value, blank, (a, b) => answers[a.key * 6 + b.key])

    found = values_in(packed)
    expected[row] = found[row]
    expect found == expected
  }
}
