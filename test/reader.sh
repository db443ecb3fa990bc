#!/bin/sh
# Saves random tables of many types as JSON, and reads every cell with the Python that's in
# README.md, for both kinds of table. How a list is written depends on the type of its items. Then
# compares that Python with `get`, in and around tables whose arrays are random.
. test/support/common.sh
enter_new_importer user

cat > src/main.stet <<'STET'
import json { Json }
import random
import local/sparsetable { Cell, CompactTable, Offset, Table, change_cell, pack, pack_compact }

type Action = error | shift(Int)
Action is Json

// Prints a line for each table, with its type, which of the choices each cell has, and its JSON
// in both forms. The first choice is the blank.
fn print_tables<T: Owned + Copy + Json>(name: Str, choices: [T]) {
  var rng = random.new(1)
  for rows in 0..8 {
    for columns in 0..8 {
      grid = List.filled_by(rows, _ => List.filled_by(columns, _ => rng.below(choices.size)))
      var cells = List<Cell<T>>()
      for row, picks in grid {
        for column, pick in picks { cells.push(Cell { row, column, value: choices[pick] }) }
      }

      packed = pack(rows, columns, cells, choices[0], (a, b) => json.encode(a) == json.encode(b))
      compact = pack_compact(
        rows, columns, cells, choices[0], (a, b) => json.encode(a) == json.encode(b), _ => true
      )

      Console.print("{name}\t{json.encode(grid)}\t{json.encode(packed)}\t{json.encode(compact)}")
    }
  }
}

fn cells_in(lines: [Str]) -> List<Cell<Text>> {
  var cells = List<Cell<Text>>()
  for row, line in lines {
    for column, value in line.words().list() {
      if value != "." { cells.push(Cell { row, column, value }) }
    }
  }

  cells
}

// Prints the JSON of a compact table in which reductions spread, and three rows share their slots.
fn print_actions() {
  cells = cells_in(["s1 . s2 r1", "s1 r2 s2 .", "s1 . s2 .", "s1 . s3 .", ". s1 . s2"])
  Console.print(json.encode(pack_compact(5, 4, cells, "e", (a, b) => a == b, a => a.starts_with("r"))))
}

// Prints the JSON of a compact table that was saved before cells could be changed, after two changes.
fn print_changed() {
  saved = `{"columns":5,"defaults":["r1","r2","e"],"offsets":[1,0,-1],"row_sets":[0,1,2],`
    + `"slot_sets":[2,0,2],"values":["s2","s1","s2"]}`

  var actions = json.decode<CompactTable<Text>>(saved)
  change_cell(edit actions, 0, 0, "s7", "e", (a, b) => a == b)
  change_cell(edit actions, 2, 4, "r5", "e", (a, b) => a == b)
  Console.print(json.encode(actions))
}

// Prints the JSON of a parser's table in both forms, and then of a table of optionals.
fn print_small_tables() {
  cells = cells_in(["s1 r1 . r1 .", ". . r2 . .", ". s2 . s2 ."])
  Console.print(json.encode(pack(3, 5, cells, "e", (a, b) => a == b)))
  Console.print(json.encode(pack_compact(3, 5, cells, "e", (a, b) => a == b, a => a.starts_with("r"))))
  Console.print(json.encode(pack<Int?>(1, 2, [], none, (a, b) => a == b)))
  Console.print(json.encode(pack_compact<Int?>(1, 2, [], none, (a, b) => a == b, _ => false)))
}

// Prints a line for each pair of tables, with their JSON, and what `get` gives at each position as
// a list of one value or none. The arrays would load, but are otherwise random.
fn print_lookups() {
  var rng = random.new(1)
  choices: List<Int?> = [none, -1, 0, 1]
  places = [Int.min_value(), -2, -1, 0, 1, 2, 3, 4, 5, Int.max_value()]
  for _ in 0..200 {
    (rows, columns, slots) = (rng.below(5), rng.below(5), rng.below(10))
    defaults = List<Int?>.filled_by(rows, _ => choices[rng.below(4)])
    offsets = List<Offset>.filled_by(rows, _ => rng.below(16) - 5)
    row_sets = List.filled_by(rows, _ => i32(rng.below(5) - 1))
    owners = List.filled_by(slots, _ => i32(rng.below(5) - 1))
    values = List<Int?>.filled_by(slots, _ => choices[rng.below(4)])
    packed = Table { columns, defaults, offsets, owners, values }
    compact = CompactTable { columns, defaults, offsets, row_sets, slot_sets: owners, values }

    var lookups = List<(Int, Int, List<Int?>, List<Int?>)>()
    for row in places {
      for column in places {
        lookups.push((row, column, listed(packed.get(row, column)), listed(compact.get(row, column))))
      }
    }

    Console.print("{json.encode(packed)}\t{json.encode(compact)}\t{json.encode(lookups)}")
  }
}

fn listed(found: Int??) -> List<Int?> { if found is some(value) { [value] } else { [] } }

fn main() {
  print_lookups()
  print_actions()
  print_changed()
  print_small_tables()
  print_tables<u8>("u8", [0, 7, 255])
  print_tables<i8>("i8", [0, -128, 127])
  print_tables<u16>("u16", [0, 7, 65535])
  print_tables<Int>("Int", [0, Int.min_value(), Int.max_value()])
  print_tables<F64>("F64", [0.5, -0.0, 0.0 / 0.0])
  print_tables<Bool>("Bool", [false, true])
  print_tables<Ascii>("Ascii", ['A', 'B', '='])
  print_tables<Char>("Char", ['.', 'A', 'é'])
  print_tables<Text>("Text", ["", "Bw==", "stop"])
  print_tables<u8?>("u8?", [none, 0, 255])
  print_tables<Action>("Action", [:error, :shift(0), :shift(1)])
}
STET

stet build src/main.stet --dev -o save
./save > tables
readme_code 'The arrays' > reader.py

python3 - <<'PYTHON'
import json
import reader

choices = {
    "u8": [0, 7, 255],
    "i8": [0, -128, 127],
    "u16": [0, 7, 65535],
    "Int": [0, -2**63, 2**63 - 1],
    "F64": [0.5, -0.0, "NaN"],
    "Bool": [False, True],
    "Ascii": ["A", "B", "="],
    "Char": [".", "A", "é"],
    "Text": ["", "Bw==", "stop"],
    "u8?": [None, 0, 255],
    "Action": ["error", {"shift": 0}, {"shift": 1}],
}

lines = open("tables", encoding="utf-8")
for _ in range(200):
    ordinary, compact, lookups = next(lines).split("\t")
    for row, column, in_ordinary, in_compact in json.loads(lookups):
        for saved, get, expected in [
            (ordinary, reader.get, in_ordinary),
            (compact, reader.get_compact, in_compact),
        ]:
            found = get(reader.load(saved), row, column)
            assert [found] == (expected or [reader.OUTSIDE]), f"{saved}: {row}, {column} is {found}"

actions = reader.load(next(lines))
found = [" ".join(reader.get_compact(actions, row, column) for column in range(4)) for row in range(5)]
assert found == ["s1 r1 s2 r1", "s1 r2 s2 r2", "s1 e s2 e", "s1 e s3 e", "e s1 e s2"], found

changed = reader.load(next(lines))
assert (len(changed["offsets"]), changed["columns"]) == (3, 5)
found = [" ".join(reader.get_compact(changed, row, column) for column in range(5)) for row in range(3)]
assert found == ["s7 r1 r1 r1 r1", "r2 r2 r2 r2 r2", "e s2 e s2 r5"], found

for get in [reader.get, reader.get_compact]:
    actions = reader.load(next(lines))
    assert get(actions, 0, 0) == "s1"
    for row, column in [(0, 5), (0, -1), (-1, 1), (3, 0)]:
        found = get(actions, row, column)
        assert not isinstance(found, str), f"row {row}, column {column} reads as {found}"
        assert found is reader.OUTSIDE

for get in [reader.get, reader.get_compact]:
    optionals = reader.load(next(lines))
    assert get(optionals, 0, 1) is None
    assert get(optionals, 0, 2) is reader.OUTSIDE and reader.OUTSIDE is not None

seen = set()
for line in lines:
    name, grid, ordinary, compact = line.split("\t")
    seen.add(name)
    for saved, get in [(ordinary, reader.get), (compact, reader.get_compact)]:
        table = reader.load(saved)
        for row, picks in enumerate(json.loads(grid)):
            found = [get(table, row, column) for column in range(len(picks))]
            expected = [choices[name][pick] for pick in picks]

            # repr tells -0.0 from 0.0, and False from 0.
            assert repr(found) == repr(expected), f"{name}: row {row} is {found}, not {expected}"

assert seen == set(choices)
PYTHON
