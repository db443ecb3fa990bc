#!/bin/sh
# Releases and runs a program that says `must not panic`, and uses all that the package offers. Its
# release proves the package's guards again, and can be refused even though our own proofs pass.
. test/support/common.sh
enter_new_importer user

cat > src/main.stet <<'STET'
must not panic

import json { Json }
import local/sparsetable { Cell, CompactTable, Table, change_cell, pack, pack_compact }

type Action = error | shift(Int)
Action is Json

// Nothing is known here of the arguments, or of the tables that are loaded.
fn use_all(rows: Int, columns: Int, cell: Cell<Action>) -> Bool {
  packed = pack(rows, columns, [cell], :error, (a, b) => a == b)
  compact = pack_compact(rows, columns, [cell], :error, (a, b) => a == b, a => a is :error)
  loaded = json.decode<Table<Action>>(json.encode(packed))
  var changed = json.decode<CompactTable<Action>>(json.encode(compact))
  change_cell(edit changed, cell.row, cell.column, :error, :error, (a, b) => a == b)
  loaded.rows() == changed.rows()
    and loaded.get(cell.row, cell.column) == cell.value
    and changed.get(cell.row, cell.column) == Action.error
}

fn main() {
  cells: List<Cell<Text>> = [Cell { row: 0, column: 1, value: "s1" }]
  var actions = pack_compact(2, 3, cells, "e", (a, b) => a == b, _ => false)
  change_cell(edit actions, 0, 1, "s7", "e", (a, b) => a == b)
  Console.print(actions.get(0, 1) else "outside")
  Console.print("{use_all(2, 3, Cell { row: 1, column: 2, value: :shift(1) })}")
}
STET

stet release > report 2>&1 || { cat report; exit 1; }
test "$(out/main)" = "s7
true"

# A function that's added to the package has to be added above.
for name in $(sed -n 's/^pub fn \([a-z_]*\).*/\1/p' "$package/sparsetable.stet"); do
  grep -q " $name(" src/main.stet || { echo "the program doesn't call $name"; exit 1; }
done
