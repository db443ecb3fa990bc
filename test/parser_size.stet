// Packs tables the size of a large parser's, of the kinds that are slowest to pack compactly, and
// checks the time and every listed cell. Then it changes a cell, and checks those again.

import random
import sparsetable { Cell, CompactTable, change_cell, pack_compact }

const rows = 7_000
const columns = 550

type Kind =
  | scattered  // Each row has its own columns, so placing them is the slow part.
  | alike      // The rows have the same columns, and only differ in their last entry.
  | distinct   // The rows have the same columns, and no value in common.
  | full       // A few rows are full, and have no value twice.

// A reduction if the choice is even, and otherwise a shift.
fn action(choice: Int, number: Int) -> Text {
  if choice % 2 == 0 { "r{number}" } else { "s{number}" }
}

fn cells_of(kind: Kind) -> List<Cell<Text>> {
  var rng = random.new(1), cells = List<Cell<Text>>()
  for row in 0..rows {
    for column in 0..columns {
      value: Text? = match kind {
        :scattered => if rng.below(19) == 0 { action(column, rng.below(rows)) } else { none }
        :alike => if column % 19 == 0 { "s{if column == 532 { row } else { 0 }}" } else { none }
        :distinct => if column % 19 == 0 { "s{row * columns + column}" } else { none }
        :full => if row % 19 == 0 { action(row, column) } else { none }
      }

      if value is some(listed) { cells.push(Cell { row, column, value: listed }) }
    }
  }

  rng.shuffle(edit cells)
  cells
}

fn check_cells(compact: CompactTable<Text>, cells: [Cell<Text>]) {
  for cell in cells {
    if compact.get(cell.row, cell.column) != cell.value { panic("a lookup was wrong") }
  }
}

fn main() {
  for kind in Kind.all {
    var cells = cells_of(kind)
    started = Clock.monotonic()
    var compact = pack_compact(rows, columns, cells, "e", (a, b) => a == b, a => a.starts_with("r"))
    took = Clock.monotonic() - started
    Console.print("{kind.name}: {cells.size} cells, {compact.values.size} slots, {took.ms()} ms")

    if cells.size < 200_000 { panic("the table is too small") }

    // The slowest takes about a second here, unoptimized. The rest is room for a busy machine.
    if took > 8s { panic("packing took more than a few seconds") }
    check_cells(compact, cells)

    cells[0].value = "accept"
    change_started = Clock.monotonic()
    change_cell(edit compact, cells[0].row, cells[0].column, "accept", "e", (a, b) => a == b)
    change_took = Clock.monotonic() - change_started
    Console.print("  a change: {change_took.ms()} ms")
    if change_took > 8s { panic("a change took more than a few seconds") }
    check_cells(compact, cells)
  }
}
