#!/bin/sh
# Saves random tables of many types as JSON, and reads every cell with the Python that's in
# README.md. How a list is written depends on the type of its items.
set -eu

package=$PWD
work=$(mktemp -d)
trap 'rm -rf "$work"' EXIT
stet new "$work/user" tool empty
cd "$work/user"
stet add "$package" local/sparsetable

cat > src/main.stet <<'STET'
import json { Json }
import random
import local/sparsetable { Cell, pack }

type Action = error | shift(Int)
Action is Json

// Prints a line for each table, with its type, which of the choices each cell has, and its JSON.
// The first choice is the blank.
fn print_tables<T: Owned + Copy + Json>(name: Str, choices: [T]) {
  var rng = random.new(1)
  for rows in 0..8 {
    for columns in 0..8 {
      grid = List.filled_by(rows, _ => List.filled_by(columns, _ => rng.below(choices.size)))
      var cells = List<Cell<T>>()
      for row, picks in grid {
        for column, pick in picks { cells.push(Cell { row, column, value: choices[pick] }) }
      }

      packed = pack(rows, columns, cells, choices[0], (a, b) => json.encode(a) == json.encode(b))
      Console.print("{name}\t{json.encode(grid)}\t{json.encode(packed)}")
    }
  }
}

fn main() {
  print_tables<u8>("u8", [0, 7, 255])
  print_tables<i8>("i8", [0, -128, 127])
  print_tables<u16>("u16", [0, 7, 65535])
  print_tables<Int>("Int", [0, Int.min_value(), Int.max_value()])
  print_tables<F64>("F64", [0.5, -0.0, 0.0 / 0.0])
  print_tables<Bool>("Bool", [false, true])
  print_tables<Ascii>("Ascii", ['A', 'B', '='])
  print_tables<Char>("Char", ['.', 'A', 'é'])
  print_tables<Text>("Text", ["", "Bw==", "stop"])
  print_tables<u8?>("u8?", [none, 0, 255])
  print_tables<Action>("Action", [:error, :shift(0), :shift(1)])
}
STET

stet build src/main.stet --dev -o save
./save > tables
sed -n '/^```python$/,/^```$/p' "$package/README.md" | grep -v '^```' > reader.py

python3 - <<'PYTHON'
import json
import reader

choices = {
    "u8": [0, 7, 255],
    "i8": [0, -128, 127],
    "u16": [0, 7, 65535],
    "Int": [0, -2**63, 2**63 - 1],
    "F64": [0.5, -0.0, "NaN"],
    "Bool": [False, True],
    "Ascii": ["A", "B", "="],
    "Char": [".", "A", "é"],
    "Text": ["", "Bw==", "stop"],
    "u8?": [None, 0, 255],
    "Action": ["error", {"shift": 0}, {"shift": 1}],
}

seen = set()
for line in open("tables", encoding="utf-8"):
    name, grid, saved = line.split("\t")
    seen.add(name)
    table = reader.load(saved)
    for row, picks in enumerate(json.loads(grid)):
        found = [reader.get(table, row, column) for column in range(len(picks))]
        expected = [choices[name][pick] for pick in picks]

        # repr tells -0.0 from 0.0, and False from 0.
        assert repr(found) == repr(expected), f"{name}: row {row} is {found}, not {expected}"

assert seen == set(choices)
PYTHON
