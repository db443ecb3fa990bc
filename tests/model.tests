// Compares the package with a table that's written out in full, and with a slow, plain packer.

import random
import sparsetable { Cell, Table, pack }

const blank = 0

type Grid { columns: Size, rows: List<List<Int>> }

// Lists the cells in a random order. Some blanks are listed too, and some cells twice.
fn Grid.cells(self, edit rng: random.Rng) -> List<Cell<Int>> {
  var cells = List<Cell<Int>>()
  for row, values in @rows {
    for column, value in values {
      if value != blank { cells.push(Cell { row, column, value }) }
      if rng.below(8) == 0 { cells.push(Cell { row, column, value }) }
    }
  }

  rng.shuffle(edit cells)
  cells
}

fn plain_default(values: [Int]) -> Int {
  var best = blank
  for value in values {
    if values.count(each => each == value) > values.count(each => each == best) { best = value }
  }

  best
}

fn plain_pack(grid: Grid) -> Table<Int> {
  defaults = grid.rows.map(values => plain_default(values))
  stored = List.filled_by(grid.rows.size, row => {
    List
      .filled_by(grid.columns, column => column)
      .filter(column => grid.rows[row][column] != defaults[row])
  })

  var offsets = List<sparsetable.Offset>.filled(grid.rows.size, 0)
  var owners = List<i32>(), values = List<Int>()
  for fullness in reverse 1..=grid.columns {
    for row, columns in stored {
      if columns.size != fullness { continue }
      var offset = -columns[0]
      while columns.any(column => (owners.get(offset + column) else -1) != -1) { offset += 1 }
      offsets[row] = offset
      for column in columns {
        owners.grow_to(offset + column + 1, -1)
        values.grow_to(offset + column + 1, blank)
        owners[offset + column] = i32(row)
        values[offset + column] = grid.rows[row][column]
      }
    }
  }

  Table { columns: grid.columns, defaults, offsets, owners, values }
}

fn check(grid: Grid, edit rng: random.Rng) {
  packed = pack(grid.rows.size, grid.columns, grid.cells(edit rng), blank, (a, b) => a == b)
  for row in -1..=grid.rows.size {
    for column in -1..=grid.columns {
      expect packed.get(row, column) == grid.rows.get(row)?.get(column)
    }
  }

  // The plain packer never sees the list of cells, so this also shows that their order is ignored.
  expect packed == plain_pack(grid)
}

test "every table of two rows, four columns and three values" {
  var rng = random.new(1)
  for number in 0..3.pow(8) {
    digits = List.filled_by(8, place => number / 3.pow(place) % 3)
    check(Grid { columns: 4, rows: [copy digits[..4], copy digits[4..]] }, edit rng)
  }
}

// Each row has its own background value and density.
fn random_grid(rows: Size, columns: Size, edit rng: random.Rng) -> Grid {
  var grid = Grid { columns, rows: [] }
  for _ in 0..rows {
    background = rng.below(2)
    rarity = 1 << rng.below(7)
    grid.rows.push(List.filled_by(columns, _ => {
      if rng.below(rarity) == 0 { rng.below(4) } else { background }
    }))
  }

  grid
}

type RowCount = Int where 0 <= it <= 24
type ColumnCount = Int where 0 <= it <= 150

test "random tables" (rows: RowCount, columns: ColumnCount, seed: u32) {
  var rng = random.new(seed)
  check(random_grid(rows, columns, edit rng), edit rng)
}

test "a table that fills thousands of slots" {
  var rng = random.new(each(1, 2))
  check(random_grid(400, 70, edit rng), edit rng)
}

type Small = Int where -1 <= it <= 4

test "a list of cells is refused just if it's wrong" (given: List<(Small, Small, Bool)>) {
  cells = given.map(((row, column, value)) => Cell { row, column, value })
  is_outside = cells.any(cell => not (0 <= cell.row < 4 and 0 <= cell.column < 4))
  has_conflict = cells.any(a => {
    cells.any(b => a.row == b.row and a.column == b.column and a.value != b.value)
  })

  packed = pack(4, 4, cells, false, (a, b) => a == b) catch problem {
    expect if is_outside {
      problem is :outside(_)
    } else {
      has_conflict and problem is :conflict(_)
    }

    return
  }

  expect not is_outside and not has_conflict
  for cell in cells { expect packed.get(cell.row, cell.column) == cell.value }
}
