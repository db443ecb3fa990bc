#!/bin/sh
# Releases and runs a program that says `must not panic`. Its release proves the package's guards
# again, and can be refused even though our own proofs pass.
set -eu

package=$PWD
work=$(mktemp -d)
trap 'rm -rf "$work"' EXIT
stet new "$work/user" tool empty
cd "$work/user"
stet add "$package" local/sparsetable

cat > src/main.stet <<'STET'
must not panic

import local/sparsetable { Cell, change_cell, pack_compact }

fn main() {
  cells: List<Cell<Text>> = [Cell { row: 0, column: 1, value: "s1" }]
  var actions = pack_compact(2, 3, cells, "e", (a, b) => a == b, _ => false)
  change_cell(edit actions, 0, 1, "s7", "e", (a, b) => a == b)
  Console.print(actions.get(0, 1) else "outside")
}
STET

stet release > report 2>&1 || { cat report; exit 1; }
test "$(out/main)" = "s7"
