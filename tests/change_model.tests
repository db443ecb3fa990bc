// Compares `change_cell` with a slow, plain change, on tables that were packed and on damaged ones.

import bytes
import json
import random
import sparsetable { Cell, CompactTable, Offset, Position, change_cell, no_owner }
import ./keyed { Value, blank }
import ./plain_compact { grid_of, keys_of, plain_lay_out, random_keys, sets_by }

type RowCount = Int where 0 <= it <= 30

// Narrow rows often come to have the same entries.
type FewColumns = Int where 0 <= it <= 6

// Looks for each cell's slot, and writes the new value over one. The other rows share as they did,
// and the changed one joins the topmost that has the same entries.
fn plain_change(compact: CompactTable<Value>, cell: Cell<Value>) -> CompactTable<Value> {
  if compact.get(cell.row, cell.column)?.key == cell.value.key { return compact }

  var stored = List.filled(compact.rows(), List<(Int, Value)>())
  for row, default in compact.defaults {
    for column in 0..compact.columns {
      slot = compact.offsets[row] + column
      if row == cell.row and column == cell.column {
        if cell.value.key != default.key { stored[row].push((column, cell.value)) }
      } else if compact.slot_sets.get(slot) == compact.row_sets[row] {
        stored[row].push((column, compact.values[slot]))
      }
    }
  }

  var labels = List<(i32, Int)?>.filled_by(compact.rows(), row => {
    (compact.row_sets[row], compact.offsets[row])
  })

  labels[cell.row] = none
  for other in 0..compact.rows() {
    if other != cell.row and keys_of(stored[other]) == keys_of(stored[cell.row]) {
      labels[cell.row] = labels[other]
      stored[cell.row] = stored[other]
      break
    }
  }

  plain_lay_out(compact.columns, compact.defaults, stored, sets_by(labels))
}

// Looks up every cell, and shares all the rows afresh, as packing would under the same defaults.
fn shared_afresh(compact: CompactTable<Value>) -> CompactTable<Value> {
  var stored = List.filled(compact.rows(), List<(Int, Value)>())
  for row, default in compact.defaults {
    for column in 0..compact.columns {
      value = compact.get(row, column) else panic("the cell is in the table")
      if value.key != default.key { stored[row].push((column, value)) }
    }
  }

  plain_lay_out(compact.columns, compact.defaults, stored, sets_by(stored.map(keys_of)))
}

fn keys_in(compact: CompactTable<Value>) -> List<List<Int?>> {
  List.filled_by(compact.rows(), row => {
    List.filled_by(compact.columns, column => compact.get(row, column)?.key)
  })
}

fn values_in(compact: CompactTable<Value>) -> List<List<Value?>> {
  List.filled_by(compact.rows(), row => {
    List<Value?>.filled_by(compact.columns, column => compact.get(row, column))
  })
}

fn any_set(edit rng: random.Rng) -> i32 {
  [i32.min_value(), -2, no_owner, 0, 1, 2, i32.max_value()][rng.below(7)]
}

// The arrays have the right sizes, so they'd load, but are otherwise random.
fn damaged_table(rows: Size, columns: Size, edit rng: random.Rng) -> CompactTable<Value> {
  slots = rng.below(40)
  CompactTable {
    columns,
    defaults: List.filled_by(rows, row => Value { key: rng.below(4), origin: row }),
    offsets: List<Offset>.filled_by(rows, _ => match rng.below(10) {
      0 => -(1 << 56)
      1 => 1 << 56
      else => rng.below(slots + 12) - 6
    }),
    row_sets: List.filled_by(rows, _ => any_set(edit rng)),
    slot_sets: List.filled_by(slots, _ => any_set(edit rng)),
    values: List.filled_by(slots, slot => Value { key: rng.below(4), origin: rows + slot }),
  }
}

fn change(edit compact: CompactTable<Value>, cell: Cell<Value>) {
  change_cell(edit compact, cell.row, cell.column, cell.value, blank, (a, b) => a.key == b.key)
}

// Makes a run of random changes, some of them just outside the table.
fn check_changes(
  take compact: CompactTable<Value>,
  edit rng: random.Rng,
  is_damaged: Bool = false,
) {
  var keys = keys_in(compact)
  for step in 0..30 {
    row = rng.below(compact.rows() + 2) - 1
    column = rng.below(compact.columns + 2) - 1
    cell = Cell { row, column, value: Value { key: rng.below(6), origin: -2 - step } }
    before = copy compact
    if 0 <= row < compact.rows() and 0 <= column < compact.columns {
      change(edit compact, cell)
      keys[row][column] = cell.value.key
      expect compact == plain_change(before, cell)
      expect is_damaged or compact == shared_afresh(compact)
    } else {
      expect change(edit compact, cell) fails :outside(Position { row, column })
      expect compact == before
    }

    expect keys_in(compact) == keys
  }

  expect json.try_decode<CompactTable<Value>>(json.encode(compact)) == compact
  expect bytes.try_decode<CompactTable<Value>>(bytes.encode(compact)) == compact
}

test "random changes to a compact table" (rows: RowCount, columns: FewColumns, seed: u32) {
  var rng = random.new(seed)
  grid = grid_of(random_keys(rows, columns, edit rng), columns, [1, 2])
  check_changes(grid.compact(grid.cells(edit rng)), edit rng)
}

test "changes to a compact table of hundreds of rows" {
  var rng = random.new(1)
  grid = grid_of(random_keys(200, 20, edit rng), 20, [1, 2])
  check_changes(grid.compact(grid.cells(edit rng)), edit rng)
}

test "random changes to a damaged table" (rows: RowCount, columns: FewColumns, seed: u32) {
  var rng = random.new(seed)
  check_changes(damaged_table(rows, columns, edit rng), edit rng, is_damaged: true)
}

// Each change has a new test, with a random answer for each pair of keys.
test "no test makes a change alter another row" (rows: RowCount, columns: FewColumns, seed: u32) {
  if rows == 0 or columns == 0 { return }
  var rng = random.new(seed)
  grid = grid_of(random_keys(rows, columns, edit rng), columns, [1, 2])
  var compact = each(grid.compact(grid.cells(edit rng)), damaged_table(rows, columns, edit rng))
  for step in 0..30 {
    answers = List.filled_by(36, _ => rng.below(2) == 0)
    (row, column) = (rng.below(rows), rng.below(columns))
    value = Value { key: rng.below(6), origin: -2 - step }
    var expected = values_in(compact)
    change_cell(edit compact, row, column, value, blank, (a, b) => answers[a.key * 6 + b.key])

    found = values_in(compact)
    expected[row] = found[row]
    expect found == expected
  }
}
