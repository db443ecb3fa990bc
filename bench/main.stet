// Times packing, lookups and a change on large random tables, and checks the answers.

import random
import sparsetable { Cell, change_cell, pack, pack_compact }

// In each row, up to `most_filled` cells are picked at random and given one of `kinds` values. If
// there's a background, all the other cells are given that.
type Shape {
  name: Text,
  rows: Int,
  columns: Int,
  most_filled: Int,
  kinds: Int,
  background: Int? = none,
}

const shapes: List<Shape> = [
  Shape { name: "parser", rows: 7_000, columns: 550, most_filled: 60, kinds: 7_000 },
  Shape { name: "tall", rows: 100_000, columns: 1_000, most_filled: 20, kinds: 100 },
  Shape { name: "wide", rows: 2_000, columns: 1_000_000, most_filled: 1_000, kinds: 100 },
  Shape { name: "dense", rows: 1_000, columns: 1_000, most_filled: 4_000, kinds: 1_000_000 },
  Shape { name: "thin", rows: 1_000_000, columns: 8, most_filled: 3, kinds: 100 },
  Shape {
    name: "painted",
    rows: 10,
    columns: 300_000,
    most_filled: 60_000,
    kinds: 1_000_000,
    background: -1,
  },
]

fn random_cells(shape: Shape) -> List<Cell<Int>> {
  var rng = random.new(1), cells = List<Cell<Int>>()
  for row in 0..shape.rows {
    picked = Set.of(List.filled_by(rng.below(shape.most_filled + 1), _ => rng.below(shape.columns)))
    for column in picked {
      cells.push(Cell { row, column, value: 1 + rng.below(shape.kinds) })
    }

    value = shape.background else continue
    for column in 0..shape.columns {
      if not picked.has(column) { cells.push(Cell { row, column, value }) }
    }
  }

  rng.shuffle(edit cells)
  cells
}

fn measure(shape: Shape) {
  cells = random_cells(shape)
  started = Clock.monotonic()
  packed = pack(shape.rows, shape.columns, cells, 0, (a, b) => a == b)
  was_packed = Clock.monotonic()
  for cell in cells {
    if packed.get(cell.row, cell.column) != cell.value { panic("a lookup was wrong") }
  }

  lookup_ns = (Clock.monotonic() - was_packed).micros() * 1_000 / cells.size
  used = packed.owners.count(owner => owner != sparsetable.no_owner)
  Console.print(
    "{shape.name}: {shape.rows} x {shape.columns}, {cells.size} cells, "
      + "{packed.values.size} slots ({used * 100 / packed.values.size}% used), "
      + "packed in {(was_packed - started).ms()} ms, {lookup_ns} ns a lookup"
  )
  _ = Stdout.flush()
}

// The even values may spread.
fn measure_compact(shape: Shape) {
  cells = random_cells(shape)
  started = Clock.monotonic()
  var compact = pack_compact(shape.rows, shape.columns, cells, 0, (a, b) => a == b, a => a % 2 == 0)
  was_packed = Clock.monotonic()
  for cell in cells {
    if compact.get(cell.row, cell.column) != cell.value { panic("a lookup was wrong") }
  }

  lookup_ns = (Clock.monotonic() - was_packed).micros() * 1_000 / cells.size
  Console.print(
    "  compact: {compact.values.size} slots, packed in {(was_packed - started).ms()} ms, "
      + "{lookup_ns} ns a lookup"
  )

  change_started = Clock.monotonic()
  change_cell(edit compact, cells[0].row, cells[0].column, -2, 0, (a, b) => a == b)
  Console.print("  a change: {(Clock.monotonic() - change_started).ms()} ms")
  for at, cell in cells {
    expected = if at == 0 { -2 } else { cell.value }
    if compact.get(cell.row, cell.column) != expected { panic("a lookup was wrong after a change") }
  }

  _ = Stdout.flush()
}

fn main() {
  for shape in shapes {
    measure(shape)
    measure_compact(shape)
  }
}
