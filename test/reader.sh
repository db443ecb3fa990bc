#!/bin/sh
# Reads saved tables of both kinds with the Python that's in README.md. The checks are in
# support/reader_checks.py, and each runs the program below for its own tables. If that program were
# a file of this project, `stet prove` would prove the package for each of its types.
. test/support/common.sh
enter_new_importer user
sed 's|^import sparsetable|import local/sparsetable|' "$package/tests/common.stet" > src/common.stet

cat > src/main.stet <<'STET'
import json { Json }
import random
import local/sparsetable { Cell, CompactTable, Offset, Table, change_cell, pack, pack_compact }
import ./common { cells_in }

// Prints a line for each pair of tables, with their JSON, and what `get` gives at each position as
// a list of one value or none. The arrays would load, but are otherwise random.
fn print_lookups() {
  var rng = random.new(1)
  choices: List<Int?> = [none, -1, 0, 1]
  places = [Int.min_value(), -2, -1, 0, 1, 2, 3, 4, 5, Int.max_value()]
  for _ in 0..200 {
    (rows, columns, slots) = (rng.below(5), rng.below(5), rng.below(10))
    defaults = List<Int?>.filled_by(rows, _ => choices[rng.below(4)])
    offsets = List<Offset>.filled_by(rows, _ => rng.below(16) - 5)
    row_sets = List.filled_by(rows, _ => i32(rng.below(5) - 1))
    owners = List.filled_by(slots, _ => i32(rng.below(5) - 1))
    values = List<Int?>.filled_by(slots, _ => choices[rng.below(4)])
    packed = Table { columns, defaults, offsets, owners, values }
    compact = CompactTable { columns, defaults, offsets, row_sets, slot_sets: owners, values }

    var lookups = List<(Int, Int, List<Int?>, List<Int?>)>()
    for row in places {
      for column in places {
        lookups.push(
          (row, column, listed(packed.get(row, column)), listed(compact.get(row, column)))
        )
      }
    }

    Console.print("{json.encode(packed)}\t{json.encode(compact)}\t{json.encode(lookups)}")
  }
}

fn listed(found: Int??) -> List<Int?> {
  if found is some(value) { [value] } else { [] }
}

// Prints the JSON of a compact table in which reductions spread, and three rows share their slots.
fn print_shared() {
  cells = cells_in(["s1 . s2 r1", "s1 r2 s2 .", "s1 . s2 .", "s1 . s3 .", ". s1 . s2"])
  Console.print(
    json.encode(pack_compact(5, 4, cells, "e", (a, b) => a == b, a => a.starts_with("r")))
  )
}

// Prints the JSON of a compact table that was saved before cells could be changed, after two
// changes.
fn print_changed() {
  saved = `{"columns":5,"defaults":["r1","r2","e"],"offsets":[1,0,-1],"row_sets":[0,1,2],`
    + `"slot_sets":[2,0,2],"values":["s2","s1","s2"]}`

  var actions = json.decode<CompactTable<Text>>(saved)
  change_cell(edit actions, 0, 0, "s7", "e", (a, b) => a == b)
  change_cell(edit actions, 2, 4, "r5", "e", (a, b) => a == b)
  Console.print(json.encode(actions))
}

// Prints the JSON of a parser's table in both forms.
fn print_actions() {
  cells = cells_in(["s1 r1 . r1 .", ". . r2 . .", ". s2 . s2 ."])
  Console.print(json.encode(pack(3, 5, cells, "e", (a, b) => a == b)))
  Console.print(
    json.encode(pack_compact(3, 5, cells, "e", (a, b) => a == b, a => a.starts_with("r")))
  )
}

// Prints the JSON of a table of optionals in both forms.
fn print_optionals() {
  Console.print(json.encode(pack<Int?>(1, 2, [], none, (a, b) => a == b)))
  Console.print(json.encode(pack_compact<Int?>(1, 2, [], none, (a, b) => a == b, _ => false)))
}

type Action = error | shift(Int)
Action is Json

// Prints a line for each table, with its type, which of the choices each cell has, and its JSON
// in both forms. The first choice is the blank.
fn print_tables_of<T: Owned + Copy + Json>(name: Str, choices: [T]) {
  var rng = random.new(1)
  for rows in 0..8 {
    for columns in 0..8 {
      grid = List.filled_by(rows, _ => List.filled_by(columns, _ => rng.below(choices.size)))
      var cells = List<Cell<T>>()
      for row, picks in grid {
        for column, pick in picks { cells.push(Cell { row, column, value: choices[pick] }) }
      }

      packed = pack(rows, columns, cells, choices[0], (a, b) => json.encode(a) == json.encode(b))
      compact = pack_compact(
        rows,
        columns,
        cells,
        choices[0],
        (a, b) => json.encode(a) == json.encode(b),
        _ => true,
      )

      Console.print("{name}\t{json.encode(grid)}\t{json.encode(packed)}\t{json.encode(compact)}")
    }
  }
}

fn print_types() {
  print_tables_of<u8>("u8", [0, 7, 255])
  print_tables_of<i8>("i8", [0, -128, 127])
  print_tables_of<u16>("u16", [0, 7, 65535])
  print_tables_of<Int>("Int", [0, Int.min_value(), Int.max_value()])
  print_tables_of<F64>("F64", [0.5, -0.0, 0.0 / 0.0])
  print_tables_of<Bool>("Bool", [false, true])
  print_tables_of<Ascii>("Ascii", ['A', 'B', '='])
  print_tables_of<Char>("Char", ['.', 'A', 'é'])
  print_tables_of<Text>("Text", ["", "Bw==", "stop"])
  print_tables_of<u8?>("u8?", [none, 0, 255])
  print_tables_of<Action>("Action", [:error, :shift(0), :shift(1)])
}

fn main() {
  [name] = Env.args() else panic("name the tables to print")
  match "{name}" {
    "lookups" => print_lookups()
    "shared" => print_shared()
    "changed" => print_changed()
    "actions" => print_actions()
    "optionals" => print_optionals()
    "types" => print_types()
    else => panic("no tables have that name")
  }
}
STET

stet build src/main.stet --dev -o print_tables
readme_code 'Reading a table in another language' > reader.py
PYTHONPATH=. python3 "$package/test/support/reader_checks.py" ./print_tables
