// Compact tables that are written out in full, and a slow, plain packer for them.

import random
import sparsetable { Cell, CompactTable, Offset, no_owner, pack_compact }
import ./keyed { Value, blank }

// A cell that isn't listed is none. The values that may spread are those with the given keys.
pub data Grid { columns: Size, rows: List<List<Value?>>, spreading: List<Int> }

pub fn Grid.may_spread(self, value: Value) -> Bool { @spreading.has(value.key) }

// Lists the cells in a random order, and some of them twice.
pub fn Grid.cells(self, edit rng: random.Rng) -> List<Cell<Value>> {
  var cells = List<Cell<Value>>()
  for row, line in @rows {
    for column, listed in line {
      value = listed else continue
      cells.push(Cell { row, column, value })
      if rng.below(8) == 0 { cells.push(Cell { row, column, value }) }
    }
  }

  rng.shuffle(edit cells)
  cells
}

pub fn Grid.compact(self, cells: [Cell<Value>]) -> CompactTable<Value> {
  pack_compact(@rows.size, @columns, cells, blank, (a, b) => a.key == b.key, a => @may_spread(a))
}

// A negative key stands for a cell that isn't listed.
pub fn grid_of(keys: [List<Int>], columns: Size, spreading: [Int]) -> Grid {
  rows = List.filled_by(keys.size, row => {
    List<Value?>.filled_by(columns, column => {
      key = keys[row][column]
      if key < 0 { none } else { Value { key, origin: row * columns + column } }
    })
  })

  Grid { columns, rows, spreading: copy spreading }
}

// Half of the rows are a row above with a change or two, so that many are alike, or nearly so.
pub fn random_keys(rows: Size, columns: Size, edit rng: random.Rng) -> List<List<Int>> {
  var keys = List<List<Int>>()
  for row in 0..rows {
    if row > 0 and columns > 0 and rng.below(2) == 0 {
      var line = copy keys[rng.below(row)]
      for _ in 0..rng.below(3) { line[rng.below(columns)] = rng.below(6) - 1 }
      keys.push(line)
    } else {
      background = if rng.below(2) == 0 { -1 } else { rng.below(5) }
      rarity = 1 << rng.below(4)
      keys.push(List.filled_by(columns, _ => {
        if rng.below(rarity) == 0 { rng.below(6) - 1 } else { background }
      }))
    }
  }

  keys
}

// The columns and values of the cells that wouldn't read as this default.
fn Grid.entries(self, row: Int, default: Value) -> List<(Int, Value)> {
  var entries = List<(Int, Value)>()
  for column, listed in @rows[row] {
    value = listed else if @may_spread(default) { default } else { blank }
    stored = if value.key == blank.key and not @may_spread(default) { blank } else { value }
    if value.key != default.key { entries.push((column, stored)) }
  }

  entries
}

fn Grid.default(self, row: Int) -> Value {
  var best = blank
  for value in @rows[row].filter_map(listed => listed) {
    if @entries(row, value).size < @entries(row, best).size { best = value }
  }

  best
}

pub fn plain_pack(grid: Grid) -> CompactTable<Value> {
  defaults = List.filled_by(grid.rows.size, row => grid.default(row))
  stored = List.filled_by(grid.rows.size, row => grid.entries(row, defaults[row]))
  plain_lay_out(grid.columns, defaults, stored, sets_by(stored.map(keys_of)))
}

pub fn keys_of(entries: List<(Int, Value)>) -> List<(Int, Int)> {
  entries.map(((column, value)) => (column, value.key))
}

// Gives each row the number of the topmost that has its label.
pub fn sets_by<Label: Equal>(labels: [Label]) -> List<i32> {
  labels.map(mine => i32(labels.find(mine) else panic("a row is like itself")))
}

pub fn plain_lay_out(
  columns: Size,
  take defaults: List<Value>,
  stored: [List<(Int, Value)>],
  take row_sets: List<i32>,
) -> CompactTable<Value> {
  var offsets = List<Offset>.filled(stored.size, 0)
  var slot_sets = List<i32>(), values = List<Value>()
  for fullness in reverse 1..=columns {
    for row, entries in stored {
      if entries.size != fullness { continue }
      if row_sets[row] != row {
        offsets[row] = offsets[row_sets[row]]
        continue
      }

      var offset = -entries[0].0
      while entries.any(entry => (slot_sets.get(offset + entry.0) else -1) != -1) { offset += 1 }
      offsets[row] = offset
      for (column, value) in entries {
        slot_sets.grow_to(offset + column + 1, no_owner)
        values.grow_to(offset + column + 1, blank)
        slot_sets[offset + column] = i32(row)
        values[offset + column] = value
      }
    }
  }

  CompactTable { columns, defaults, offsets, row_sets, slot_sets, values }
}
