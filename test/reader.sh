#!/bin/sh
# Saves tables as JSON, and reads their cells with the Python that's in README.md.
set -eu

package=$PWD
work=$(mktemp -d)
trap 'rm -rf "$work"' EXIT
stet new "$work/user" tool empty
cd "$work/user"
stet add "$package" local/sparsetable

cat > src/main.stet <<'STET'
import json
import local/sparsetable { Cell, pack }

fn main() {
  cells: List<Cell<u8>> = [Cell { row: 0, column: 1, value: 7 }]
  Console.print(json.encode(pack(2, 3, cells, 0, (a, b) => a == b)))
}
STET

stet build src/main.stet --dev -o save
./save > tables
sed -n '/^```python$/,/^```$/p' "$package/README.md" | grep -v '^```' > reader.py

python3 - <<'PYTHON'
import reader

table = reader.load(open("tables").read())
found = [[reader.get(table, row, column) for column in range(3)] for row in range(2)]
assert found == [[0, 7, 0], [0, 0, 0]], found
PYTHON
