// Helpers for compact tables of a parser's actions. Each row is written out from column 0. A dot is
// a cell that isn't listed, "e" is the blank, and the values that begin with "r" may spread.

import sparsetable { Cell, CompactTable, no_owner, pack_compact }
import ./common { cells_in }

pub fn pack_actions(rows: Int, columns: Int, cells: [Cell<Text>]) -> CompactTable<Text> {
  pack_compact(rows, columns, cells, "e", (a, b) => a == b, value => value.starts_with("r"))
}

pub fn pack_lines(lines: [Str]) -> CompactTable<Text> {
  pack_actions(lines.size, lines[0].words().count(), cells_in(lines))
}

pub fn pack_ignoring_case(lines: [Str]) -> CompactTable<Text> {
  pack_compact(
    lines.size,
    lines[0].words().count(),
    cells_in(lines),
    "e",
    (a, b) => a.equals_no_case_ascii(b),
    value => value.lower_ascii().starts_with("r"),
  )
}

pub fn lines_of(compact: CompactTable<Text>) -> List<Text> {
  List.filled_by(compact.rows(), row => {
    List.filled_by(compact.columns, column => "{compact.get(row, column) else "outside"}").join(" ")
  })
}

// The values in the slots, with "_" for each that isn't used.
pub fn slots_of(compact: CompactTable<Text>) -> Text {
  List
    .filled_by(compact.values.size, slot => {
      if compact.slot_sets[slot] == no_owner { "_" } else { "{compact.values[slot]}" }
    })
    .join(" ")
}
