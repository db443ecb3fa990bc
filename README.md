# sparsetable
This Stet package packs a sparse two-dimensional table into flat arrays, and looks any cell up in constant time. It suits a large table whose rows mostly repeat one value, such as a parser's actions or a game's terrain rules.

Each row gets a *default*, which is usually its commonest value. The row's other cells are its *entries*, and they slide into the gaps of one array of *slots* that all the rows share.

## Packing a table and looking a cell up
Add the package to your project with `stet add PATH/TO/THIS/FOLDER local/sparsetable`, and then run this program.

```stet
import local/sparsetable { Cell }

fn main() {
  cells: List<Cell<Text>> = [
    Cell { row: 0, column: 1, value: "shift" },
    Cell { row: 1, column: 0, value: "reduce" },
    Cell { row: 1, column: 1, value: "reduce" },
    Cell { row: 1, column: 2, value: "accept" },
  ]

  // There are 2 rows and 3 columns, and the cells that aren't listed hold "error".
  actions = sparsetable.pack(2, 3, cells, "error", (a, b) => a == b)
  Console.print(actions.get(0, 1) else "outside")  // shift
  Console.print(actions.get(0, 2) else "outside")  // error
  Console.print(actions.get(2, 0) else "outside")  // outside
  Console.print("{actions.defaults} {actions.values}")  // ["error", "reduce"] ["shift", "accept"]
}
```

`pack(rows, columns, cells, blank, equal)` takes the table's size, the cells that you list in any order, the *blank* that all the other cells hold, and a test for equal values. Rows and columns count from 0. The values can be of any type that can be copied and holds no borrows.

`get(row, column)` returns a cell's value, or none if the cell is outside the table. `rows()` and `columns` give the size, and `values.size` is the number of slots, used or not.

The test should be reflexive, symmetric and transitive. A lookup may give any value that it calls equal to the cell's, so pass an exact test for exact answers. For floats, that's `a.bits() == b.bits()`, since `==` mistakes -0.0 for 0.0, and finds a conflict in a cell that's listed twice as NaN.

| Packing fails with | If |
|-|-|
| `:bad_dimensions` | There aren't from 0 to 2^31 rows, and from 0 to 2^56 columns. |
| `:outside(position)` | A cell isn't in the table. |
| `:conflict(position)` | A cell is listed with two values that aren't equal. |

## Which way to pack
- **Use `pack`** unless you have a reason not to. It gives an ordinary `Table`, in which every unlisted cell reads as the blank.
- **Use `pack_compact`** if many rows have the same entries, or if some values may fill the cells that you didn't list. A parser's tables usually gain from both. It gives a `CompactTable`, which is also the only kind whose cells you can change later.
- **A trie should use `pack`.** One of 20,000 words took 0.04 s, against 2.9 s compactly, for the same slots. The gap grows quickly with more words.
- **Try a goto table with a row for each symbol,** and not for each state. With the gotos spreading, one took 1,012 compact slots that way, against 5,292.

## Compact tables
`pack_compact` takes what `pack` takes, and fails as that does. Its last argument, `may_spread`, says whether a value may *spread* into the unlisted cells of its row, as a parser may reduce where it would have reported an error. It should give the same answer for equal values.

```stet
import local/sparsetable { Cell, CompactTable }

// The grammar is S -> ( S ) | x. A reduction says how many states it pops.
type Action = error | shift(Int) | reduce(Int) | accept
const tokens = "()x"  // Each has a column, and column 3 is the end of the text.

fn pack_actions() -> CompactTable<Action> {
  states: List<List<(Int, Action)>> = [
    [(0, :shift(2)), (2, :shift(3))],
    [(3, :accept)],
    [(0, :shift(2)), (2, :shift(3))],  // This shares the slots of state 0.
    [(1, :reduce(1)), (3, :reduce(1))],  // This spreads, and takes no slots.
    [(1, :shift(5))],
    [(1, :reduce(3)), (3, :reduce(3))],
  ]

  var cells = List<Cell<Action>>()
  for row, listed in states {
    for (column, value) in listed { cells.push(Cell { row, column, value }) }
  }

  sparsetable.pack_compact(6, 4, cells, :error, (a, b) => a == b, action => action is :reduce(_))
}

const actions: CompactTable<Action> = pack_actions()

fn parses(text: Str) -> Bool {
  var stack: List<Int> = [0], at = 0
  loop {
    token = if at == text.size { 3 } else { tokens.find(text[at]) else return false }
    match actions.get(stack[stack.size - 1], token) else :error {
      :shift(state) => {
        stack.push(state)
        at += 1
      }
      :reduce(popped) => {
        stack.truncate(stack.size - popped)
        stack.push(if stack.size == 1 { 1 } else { 4 })  // The state that follows an S.
      }
      :accept => return true
      :error => return false
    }
  }
}

fn main() {
  Console.print("{parses("((x))")} {parses("(x")} {parses("xx")}")  // true false false
  Console.print("{actions.values.size} slots")  // 4 slots
}
```

An unlisted cell reads as its row's default if that may spread, and otherwise as the blank. Nothing spreads into a listed cell, so list a cell as the blank to keep an error that matters. Rows that have equal entries in the same columns share one *set* of slots, even if their defaults differ.

## Changing a cell
`change_cell` gives one cell of a compact table a new value, and doesn't need the cells that the table came from. Pass it the blank and the test that you packed with, since the table doesn't record them.

```stet
import local/sparsetable { Cell, change_cell, pack_compact }

fn main() {
  // The one row reads as r1 r1 r1, since r1 spreads.
  cells: List<Cell<Text>> = [Cell { row: 0, column: 0, value: "r1" }]
  var actions = pack_compact(1, 3, cells, "error", (a, b) => a == b, a => a.starts_with("r"))

  change_cell(edit actions, 0, 1, "s7", "error", (a, b) => a == b)
  Console.print("{actions.get(0, 1) else "outside"} {actions.get(0, 2) else "outside"}")  // s7 r1
}
```

The new value doesn't spread, the row keeps its default, and no other row is altered. A cell outside the table fails with `:outside(position)`. A change places all the slots again, so it can take about as long as packing.

If the row comes to have the same entries as another, it shares that row's slots and takes its values. So under a tolerance, such as "within 10", that row's errors can add up over many changes.

## Saving a table
Both kinds of table are plain data, which you can save as JSON or bytes, or write out as a literal. Save one through a type of your own that's marked as saved, and run `stet accept` to record that type.

```stet
import json { Json }
import local/sparsetable { Cell, Table }

type SavedTable = distinct Table<Text>
SavedTable is Json { is_saved = true }

fn main() {
  cells: List<Cell<Text>> = [Cell { row: 0, column: 1, value: "shift" }]
  actions = sparsetable.pack(2, 3, cells, "error", (a, b) => a == b)
  saved = json.encode(SavedTable(actions))
  loaded = json.decode<SavedTable>(saved).value
  Console.print(loaded.get(0, 1) else "outside")  // shift
}
```

**A table that's saved or loaded by itself ignores its values' versions.** If their type gets a second version, say with prices in cents and not dollars, `json.decode<Table<Item>>` skips the `upgrade` and gives the old prices, with no error. That's so for both kinds of table, and for bytes too. The type above also loads a table that you saved by itself, if its values were then at their first version. `stet doc HOW.migrate` has more.

Loading refuses arrays that could crash a lookup, but other damage may give wrong cells. Saving keeps -0.0, the infinities and NaN, though not a NaN's sign or payload. A program that saves a table of nested optionals, such as `Int??`, doesn't compile.

You can also pack a table in a `const` as the program is built, as demo/main.stet does. A parser's table of more than 2,000 rows may be too much work for a constant, so save it as bytes and `embed` those.

## Reading a table in another language
This Python reads a table's JSON, and answers as `get` does. For a cell outside the table it returns `OUTSIDE`, so test for that with `is`. `None` is a cell's value, in a table of optionals.

```python
import base64, json

OUTSIDE = object()

def load(text):
    table = json.loads(text)
    if len(table["defaults"]) != len(table["offsets"]):  # It's a table of u8, in base64.
        table["defaults"] = base64.b64decode(table["defaults"])
        table["values"] = base64.b64decode(table["values"])
    return table

def is_inside(table, row, column):
    return 0 <= row < len(table["offsets"]) and 0 <= column < table["columns"]

def get(table, row, column):
    if not is_inside(table, row, column):
        return OUTSIDE
    slot = table["offsets"][row] + column  # An offset may be negative.
    if 0 <= slot < len(table["owners"]) and table["owners"][slot] == row:
        return table["values"][slot]
    return table["defaults"][row]

def get_compact(table, row, column):
    if not is_inside(table, row, column):
        return OUTSIDE
    slot = table["offsets"][row] + column
    if 0 <= slot < len(table["slot_sets"]) and table["slot_sets"][slot] == table["row_sets"][row]:
        return table["values"][slot]
    return table["defaults"][row]
```

- A slot that no row uses has the owner or set -1, which is `no_owner`.
- `defaults` and `values` are base64 strings in a table of `u8`, and plain strings in a table of `Ascii`. NaN and the infinities are strings too. `stet doc BYTES.values` covers other types.
- Nothing here upgrades a value of an older version. In a type that's marked as saved, a record past its first version has a `stet_version`.
- An offset or a column count can be past 2^53, which JavaScript's `JSON.parse` would round.

## Time and space
In bench/main.stet, a random table of 7,000 × 550 with 201,000 cells packs either way in 0.2 s, into about 420,000 slots. A lookup takes 14 to 60 ns. The arrays aren't always the smallest possible, and some tables take quadratic time:
- Many long rows are slow to place or change if no two have the same columns. 10,000 rows of 1,000 entries take 100 s.
- A row of many distinct values is slow if it's over half full, or if they may spread. 200,000 values take 20 to 30 s.
- Many rows with different values in the same columns are slow to pack compactly, though not to change. 200,000 take 3 minutes.

**There's no limit on memory,** and `catch` doesn't see it run out. Two entries that are 10^8 columns apart in a row take 1.2 GB, and even an empty row takes 55 bytes to pack. A change can need as much, or more if a table that's written by hand uses one set at many offsets. If a table comes from outside, limit its rows and columns, or use `tasks.isolated` with a memory limit.

## What's proved
Each proof is for given types of value, which are in proved.stet, and rests on what Stet's own library claims. Any other type, such as the parser's `Action`, runs the same code without a proof.

| The rules about | Are proved for |
|-|-|
| `pack`, `pack_compact`, `change_cell` and `get` | Ints under any test that's reflexive, symmetric and transitive, and Texts under `==`. `may_spread` can be any test. |
| What cells read as after a change | Also Ints under any test at all. |
| `pack` and its `get` | Also F64s compared by their bits, and a record under a test that ignores a field. |
| Reordering cells, repeating them or listing blanks | Ints only. |
| Saving and loading | Ints, Texts, F64s and optional Ints. |

Below, a cell "reads as" a value if a lookup gives that value, or one that your test calls equal to it.

These hold for both kinds of table:
- Packing, a change and a lookup always end and never panic, if that's true of your tests and memory lasts.
- Every listed cell reads as its value. `get` returns none just for a cell outside the table, even on damaged arrays.
- Packing fails just for the three faults above, and the position that it reports really has that fault.
- Reordering the cells, or repeating one exactly, gives the very same arrays, unless one cell is given two different values that your test calls equal.
- Packing, or a change that alters the arrays, leaves at most `rows * columns` slots, and the last is in use.
- A table that Stet saves as JSON or bytes reads back in Stet as it was.

After `pack`, an unlisted cell reads as the blank, and listing it as the blank gives the same arrays. A row's default is its commonest value, and takes no slots. No row could move left into a gap, and an unused slot holds the blank.

After `pack_compact`, an unlisted cell reads as described above, and a row's default is the blank or a value that's listed in that row. Rows with the same entries share their slots, and every used slot holds an entry. The function that chooses a default leaves the fewest entries, if `may_spread` agrees on equal values.

These hold for `change_cell`, even on a damaged table:
- The cell reads as the new value, and the rest of its row as it did. Every other row gives the very values that it did, and the defaults stay the same.
- It fails just if the cell is outside the table, or there are over 2^31 rows. If it fails, or the cell already equals the value, the arrays stay as they were.
- Other rows that shared still do. What `pack_compact` gives of sharing lasts while you keep to its test.
- If the arrays do change, the row shares with any row whose slots match its own, or with one above that. A cell that's changed to the default takes no slot, and every used slot belongs to a cell.

## What's only tested
- A lookup takes constant time. Packing a parser's table and changing a cell stay within limits on time, and a change on memory too.
- The arrays are exactly those of a slow, plain packer. Only this shows that the fullest rows go first, and how ties are settled. It also shows that a compact table gets the best defaults, has no needless gaps and holds the blank in unused slots, which row supplies a set's values, and that a change makes no other rows share.
- The first of a cell's equal values is used, and the right one of several faults is reported.
- Loading refuses a file that's cut short, arrays that could crash a lookup, and a table of the other kind. Earlier versions' files still load, and a table that's saved as shown has its values upgraded.
- The examples print what their comments say, the Python answers as `get` does, and a small table packs in a `const`.
- A program that says `must not panic` is released. Its release repeats our proofs for your types and tests, and may be refused if it packs compactly under a tolerance. Use `must only panic explicitly` there.
