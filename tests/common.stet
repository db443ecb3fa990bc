// What both the tests and the scripts in test/ use. A script can't import a .tests file.

import sparsetable { Cell, CompactTable, no_owner }

// Takes rows that are written out from column 0, where a dot is a cell that isn't listed.
pub fn cells_in(lines: [Str]) -> List<Cell<Text>> {
  var cells = List<Cell<Text>>()
  for row, line in lines {
    for column, value in line.words().list() {
      if value != "." { cells.push(Cell { row, column, value }) }
    }
  }

  cells
}

pub fn slots_used<T: Owned>(compact: CompactTable<T>) -> Int {
  compact.slot_sets.count(set => set != no_owner)
}
