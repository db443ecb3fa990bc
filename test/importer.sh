#!/bin/sh
# Releases and runs a program that imports the package, with types and tests that our proofs don't
# cover. A `proved require` on a `pub` function would have to be proved again in that release, which
# takes a minute and may fail, so our helpers that have one are `internal`.
. test/support/common.sh
enter_new_importer user

cat > src/main.stet <<'STET'
import local/sparsetable { Cell }

type Action = error | shift(Int) | many(List<Action>)
data Weights { by_name: Map<Text, F64> }

fn one_cell<T: Owned + Copy>(value: T, blank: T, equal: pure fn(T, T) -> Bool) -> Int {
  cells = [Cell { row: 1, column: 2, value }]
  slots = sparsetable.pack(2, 3, cells, blank, equal).values.size
  var compact = sparsetable.pack_compact(2, 3, cells, blank, equal, _ => false)
  if compact.values.size != slots { panic("one cell takes the same slots both ways") }
  sparsetable.change_cell(edit compact, 1, 2, blank, blank, equal)
  if not compact.values.is_empty() { panic("a cell that's changed to the blank takes no slot") }
  slots
}

fn main() {
  slots = [
    one_cell<Text>("STOP", "stop", (a, b) => a.equals_no_case_ascii(b)),
    one_cell<F32>(0.05, 0.0, (a, b) => (a - b).abs() < 0.1),
    one_cell<Action>(:many([:shift(1)]), :error, (a, b) => a == b),
    one_cell(Weights { by_name: Map.of_pairs([("a", 1.5)]) }, Weights { by_name: Map() }, (a, b) => a == b),
  ]

  Console.print("{slots}")
}
STET

stet release > report 2>&1 || { cat report; exit 1; }
if grep '^Proved' report; then
  echo "the importer's release had to prove some of the package's claims"
  exit 1
fi

test "$(out/main)" = "[0, 0, 1, 1]"
