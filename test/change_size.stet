// Changes a cell of large compact tables, within limits on memory and time. The tables are written
// out as packing would give them, since packing them would take minutes or gigabytes.

import json
import random
import sparsetable { Cell, CompactTable, Offset, change_cell, pack }
import tasks
import ../tests/common { slots_used }

// Loads the table, and changes it.
fn changed(
  compact: CompactTable<Text>,
  row: Int,
  column: Int,
  value: Text,
  memory: Int,
  time: Duration,
) -> CompactTable<Text> {
  saved = json.encode(compact)
  tasks.isolated(limits: tasks.Limits { cpu: :total(time), memory }, () => {
    var loaded = json.decode<CompactTable<Text>>(saved)
    change_cell(edit loaded, row, column, value, "e", (a, b) => a == b)
    loaded
  })
}

fn change_one_of_many_that_share() {
  compact = CompactTable<Text> {
    columns: 1_200,
    defaults: List<Text>.filled(50_000, "e"),
    offsets: List<Offset>.filled(50_000, 0),
    row_sets: List.filled(50_000, i32(0)),
    slot_sets: List.filled(550, i32(0)),
    values: List.filled_by(550, column => "s{column}"),
  }

  after = changed(compact, 5, 7, "x", 100_000_000, 2s)
  if after.get(5, 7) != "x" { panic("the cell wasn't changed") }
  if after.get(4, 7) != "s7" or after.get(6, 7) != "s7" { panic("another row was changed") }
  if slots_used(after) != 1_100 { panic("the other rows no longer share") }
}

fn change_one_of_many_that_differ() {
  sets = List.filled_by(100_000, row => i32(row))
  compact = CompactTable<Text> {
    columns: 26,
    defaults: List<Text>.filled(100_000, "e"),
    offsets: List<Offset>.filled_by(100_000, row => row),
    row_sets: sets,
    slot_sets: sets,
    values: List.filled_by(100_000, row => "{row}"),
  }

  after = changed(compact, 0, 0, "99999", 100_000_000, 2s)
  if after.row_sets[0] != 0 or after.row_sets[99_999] != 0 { panic("the rows don't share") }
  if slots_used(after) != 99_999 { panic("the wrong number of slots is used") }
}

// Each set has its own last value, and its columns are one of a few patterns.
fn cells_of(sets: Int, entries: Int, edit rng: random.Rng) -> List<Cell<Text>> {
  patterns = 1 + rng.below(8)
  var cells = List<Cell<Text>>()
  for row in 0..sets {
    gap = 1 + rng.below(patterns)
    for at in 0..entries {
      cells.push(Cell {
        row,
        column: at * gap,
        value: "s{if at == entries - 1 { row } else { 0 }}",
      })
    }
  }

  cells
}

// A change may take memory in proportion to the arrays, and a few times as long as `pack` takes to
// place the same slots. The rest of the time is for the rows, and for a busy machine.
fn change_in_proportion(rows: Int, sets: Int, entries: Int, edit rng: random.Rng) {
  cells = cells_of(sets, entries, edit rng)
  started = Clock.monotonic()
  placed = pack(sets, entries * 8, cells, "e", (a, b) => a == b)
  placing = Clock.monotonic() - started

  compact = CompactTable<Text> {
    columns: placed.columns,
    defaults: List<Text>.filled(rows, "e"),
    offsets: List<Offset>.filled_by(rows, row => placed.offsets[row % sets]),
    row_sets: List.filled_by(rows, row => i32(row % sets)),
    slot_sets: placed.owners,
    values: placed.values,
  }

  (row, column) = (rng.below(rows), rng.below(compact.columns))
  Console.print("{rows} rows in {sets} sets of {entries} entries")
  memory = 400 * (rows + compact.values.size + entries * 8)
  after = changed(compact, row, column, "x", memory, placing * 4 + 2s)
  if after.get(row, column) != "x" { panic("the cell wasn't changed") }
}

fn main() {
  // These go from one long set that all the rows share, to a short one for each row.
  var rng = random.new(1)
  for sets in [1, 10, 100, 1_000, 10_000, 100_000] {
    change_in_proportion(100_000, sets, 200_000 / sets, edit rng)
  }

  change_one_of_many_that_share()
  change_one_of_many_that_differ()
}
