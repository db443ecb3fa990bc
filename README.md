# sparsetable
A Stet package that packs a sparse two-dimensional table into flat arrays, such as a parser's action table or a game's terrain rules. Each row's commonest value becomes its default, and its other entries slide into the gaps of one array that all the rows share. A lookup takes constant time. There's also a [compact way](#compact-tables) to pack, which suits a parser, and lets you [change a cell](#changing-a-cell) later.

Add it to your project with `stet add PATH/TO/THIS/FOLDER local/sparsetable`, and then:

```stet
import json { Json }
import local/sparsetable { Cell, Table }

// Save a table inside a type of your own that's marked as saved.
type SavedTable = distinct Table<Text>
SavedTable is Json { is_saved = true }

fn main() {
  cells: List<Cell<Text>> = [
    Cell { row: 0, column: 1, value: "shift" },
    Cell { row: 1, column: 0, value: "reduce" },
    Cell { row: 1, column: 1, value: "reduce" },
    Cell { row: 1, column: 2, value: "accept" },
  ]

  // There are 2 rows and 3 columns, and the cells that aren't listed hold "error".
  actions = sparsetable.pack(2, 3, cells, "error", (a, b) => a == b)
  Console.print(actions.get(0, 1) else "outside")  // shift
  Console.print(actions.get(0, 2) else "outside")  // error
  Console.print(actions.get(2, 0) else "outside")  // outside

  saved = json.encode(SavedTable(actions))
  loaded = json.decode<SavedTable>(saved).value
  Console.print("{loaded.defaults} {loaded.values}")  // ["error", "reduce"] ["shift", "accept"]
}
```

**A table that's saved or loaded by itself ignores its values' versions.** If their type gets a second version, say with prices in cents and not dollars, `json.decode<Table<Item>>` skips the `upgrade` and gives the old prices, with no error. That's so for both kinds of table, and for bytes too. So save and load it through a type that says `is_saved = true`, as above, and run `stet accept` to record that type. A record that has the table as a field will also do, but `distinct` keeps the table's own saved form. So it also loads a table that you saved by itself, as long as its values were then at their first version. `stet doc HOW.migrate` has more.

demo/main.stet is a longer example, which packs its table in a `const` as the program is built. Stet limits the work that a constant may take, which the benchmark's parser table exceeds somewhere between 2,000 and 4,000 rows. Save a larger table as bytes, and `embed` those.

## Packing
`pack(rows, columns, cells, blank, equal)` takes values of any type that can be copied and holds no borrows. Rows and columns count from 0.

`equal` should be reflexive, symmetric and transitive. A lookup may give any value that it calls equal to the cell's, so pass an exact test for exact answers. For floats, that's `a.bits() == b.bits()`.

The same table packs into the same arrays, whatever the order of its cells, and whether its blanks are listed or left out. A cell may be listed again with an equal value. The first is used, so order can show only if your test calls two different values for one cell equal.

| It fails with | If |
|-|-|
| `:bad_dimensions` | There aren't from 0 to 2^31 rows, and from 0 to 2^56 columns. |
| `:outside(position)` | A cell isn't in the table. |
| `:conflict(position)` | A cell is listed with two values that aren't equal. |

## Compact tables
A parser may reduce where it would have reported an error, and many of its states have the same shifts. `pack_compact(rows, columns, cells, blank, equal, may_spread)` makes use of both. `may_spread` says whether a value may spread into cells that you didn't list, and should agree on equal values.

```stet
import local/sparsetable { Cell, CompactTable }

// The grammar is S -> ( S ) | x. A reduction says how many states it pops.
type Action = error | shift(Int) | reduce(Int) | accept
const tokens = "()x"  // Each has a column, and column 3 is the end of the text.

fn pack_actions() -> CompactTable<Action> {
  states: List<List<(Int, Action)>> = [
    [(0, :shift(2)), (2, :shift(3))],
    [(3, :accept)],
    [(0, :shift(2)), (2, :shift(3))],  // This shares the slots of state 0.
    [(1, :reduce(1)), (3, :reduce(1))],  // This spreads, and takes no slots.
    [(1, :shift(5))],
    [(1, :reduce(3)), (3, :reduce(3))],
  ]

  var cells = List<Cell<Action>>()
  for row, listed in states {
    for (column, value) in listed { cells.push(Cell { row, column, value }) }
  }

  sparsetable.pack_compact(6, 4, cells, :error, (a, b) => a == b, action => action is :reduce(_))
}

const actions: CompactTable<Action> = pack_actions()

fn parses(text: Str) -> Bool {
  var stack: List<Int> = [0], at = 0
  loop {
    token = if at == text.size { 3 } else { tokens.find(text[at]) else return false }
    match actions.get(stack[stack.size - 1], token) else :error {
      :shift(state) => {
        stack.push(state)
        at += 1
      }
      :reduce(popped) => {
        stack.truncate(stack.size - popped)
        stack.push(if stack.size == 1 { 1 } else { 4 })  // The state that follows an S.
      }
      :accept => return true
      :error => return false
    }
  }
}

fn main() {
  Console.print("{parses("((x))")} {parses("(x")} {parses("xx")}")  // true false false
  Console.print("{actions.values.size} slots")  // 4 slots
}
```

- **Cells.** Nothing spreads into a listed cell, so list a cell as the blank to keep an error that matters. An unlisted cell reads as its row's default if that may spread, and otherwise as the blank.
- **Defaults.** A row's entries are its cells that don't read as its default. The default is the blank or a value that's listed in that row, whichever leaves the fewest entries. So a value that can't spread may still be the default, and the row's unlisted cells then need entries. The blank wins a tie, and otherwise the value that's listed furthest left does.
- **Sharing.** Rows whose entries are in the same columns, with equal values, use one set of slots, even if their defaults differ. The topmost of them supplies the values. If nothing may spread, every cell reads as it does after `pack`, and sharing is the only saving.

The types, limits, repeated cells and failures are as for `pack`, and so is the warning about `equal`. The order of the cells doesn't matter here either, but listing a blank does.

## Changing a cell
`change_cell(edit compact_table, row, column, value, blank, equal)` patches a compact table, without the cells that it came from. Pass the `blank` and `equal` that you packed it with.

```stet
import json
import local/sparsetable { CompactTable }

// This table has one row, which reads as s1 r1 r1.
const saved = `{"columns":3,"defaults":["r1"],"offsets":[0],"row_sets":[0],"slot_sets":[0],"values":["s1"]}`

fn main() {
  var actions = json.decode<CompactTable<Text>>(saved)
  sparsetable.change_cell(edit actions, 0, 1, "s7", "error", (a, b) => a == b)
  Console.print("{actions.get(0, 1) else "outside"} {actions.get(0, 2) else "outside"}")  // s7 r1
}
```

- The cell may be listed or not, and the value may be anything, including the blank. It doesn't spread.
- Every other row reads as the very values that it did, whatever test you pass, even if it shared the changed row's slots.
- The row keeps its default, even if you change every cell that listed it. A cell that's changed to the default takes no slot.
- If the cell is already equal to the value, the arrays stay exactly as they are. Otherwise all the slots are placed again, and any of them may move. The arrays needn't be those that packing afresh would give.
- If the changed row comes to have the same entries as another, it shares that row's slots and takes its values, whether that row is above or below. If there are several, it joins the topmost. The other rows share just as they did.
- So the changed row's own cells may come to read as other values that your test calls equal. A tolerance, such as "within 10", isn't transitive, so its errors can add up in that row over many changes.
- It fails with `:outside(position)` if the cell isn't in the table, and leaves the table as it was.

It works on any compact table that loads, and a damaged one just keeps its wrong cells. The one exception is a table of over 2^31 rows, which packing never gives, and which is refused with `:bad_dimensions`.

## The arrays
`get(row, column)` returns a cell's value, or none if it's outside the table. `rows()` and `columns` are the dimensions, and `values.size` is the number of slots, used or not.

A `Table` or a `CompactTable` is plain data, which you can save as JSON or bytes, or write out as a literal. Another language needs only a few lines to read it. This Python answers as `get` does. For any cell outside the table it returns `OUTSIDE`, which no cell can hold, so test for that with `is`. `None` is a cell's value, in a table of optionals.

```python
import base64, json

OUTSIDE = object()

def load(text):
    table = json.loads(text)
    if len(table["defaults"]) != len(table["offsets"]):  # It's a table of u8, in base64.
        table["defaults"] = base64.b64decode(table["defaults"])
        table["values"] = base64.b64decode(table["values"])
    return table

def is_inside(table, row, column):
    return 0 <= row < len(table["offsets"]) and 0 <= column < table["columns"]

def get(table, row, column):
    if not is_inside(table, row, column):
        return OUTSIDE
    slot = table["offsets"][row] + column  # An offset may be negative.
    if 0 <= slot < len(table["owners"]) and table["owners"][slot] == row:
        return table["values"][slot]
    return table["defaults"][row]

def get_compact(table, row, column):
    if not is_inside(table, row, column):
        return OUTSIDE
    slot = table["offsets"][row] + column
    if 0 <= slot < len(table["slot_sets"]) and table["slot_sets"][slot] == table["row_sets"][row]:
        return table["values"][slot]
    return table["defaults"][row]
```

In a compact table, each row and each slot belongs to a set of entries, which has the number of its topmost row. A slot that no row uses has the owner or set -1, which is `no_owner`, and holds the blank.

Loading refuses arrays whose sizes don't match, or whose column count or offsets are out of range, and neither kind of table loads as the other. A table with other damage, even an owner or a set that isn't a row, loads and may give wrong cells.

Saving keeps -0.0, the infinities and NaN, though not a NaN's sign or payload. A program that saves a table of nested optionals, such as `Int??`, doesn't compile.

If you read the JSON in another language:
- `defaults` and `values` are base64 strings in a table of `u8`, so decode them before you index them. In a table of `Ascii` they're plain strings, with a character for each value.
- Nothing upgrades a value of an older version. In a type that's marked as saved, a record past its first version has a `stet_version`.
- NaN and the infinities are strings. `stet doc BYTES.values` says how other types are written.
- An offset or a column count can be past 2^53, which JavaScript's `JSON.parse` would round.

## Time and space
The fullest rows are placed first, each as far left as it fits. That isn't always the smallest packing, and it can take quadratic time. So can choosing the default of a row that's over half full, and has many distinct values and no majority. One with 200,000 of them takes about 20 s.

Values can only be compared, so `pack_compact` has two more quadratic cases:
- A row has many distinct values that may spread, however sparse it is. 200,000 of them take about 30 s.
- Many rows have entries in the same columns, with different values in one of them. 7,000 such rows take 0.4 s, and 200,000 take about 3 minutes.

The slowest tables of 7,000 × 550 with 200,000 cells that were tried, in test/parser_size.stet, pack compactly in about 0.5 s.

Memory grows with the rows, the listed cells and the slots. A row needs slots from its first entry to its last, so two entries that are billions of columns apart can run the program out of memory. There are never more than `rows * columns` slots, so limit the dimensions if they come from outside. That goes for a change too.

On a table that packing gave, a change needs memory in proportion to the arrays before and after it, and about as long as placing their slots takes. It has neither of `pack_compact`'s own quadratic cases, so a trie of 50,000 words is changed in under 0.1 s. A table that's written by hand may use one set at many offsets, and a change then gives each offset its own slots.

These are from bench/main.stet, on random tables in which half of the values may spread. Random rows are seldom alike, so a real parser's table has more to share. A lookup took 14 to 60 ns, and a change took no longer than packing.

| Table | Listed cells | Slots | Time to pack | Compact slots | Time to pack |
|-|-:|-:|-:|-:|-:|
| 7,000 × 550 | 201,000 | 431,000 | 0.2 s | 412,000 | 0.2 s |
| 100,000 × 1,000 | 993,000 | 1,045,000 | 3 s | 896,000 | 2 s |
| 1,000,000 × 8 | 1,379,000 | 1,379,000 | 0.7 s | 313,000 | 1 s |
| 2,000 × 1,000,000 | 1,007,000 | 23,302,000 | 17 s | 22,416,000 | 17 s |

## What's proved
The code is generic, but each proof is for given types of value, which are in proved.stet. Any other type, such as the parser's `Action` above, runs the same code without a proof.

| The rules about | Are proved for |
|-|-|
| `pack`, `pack_compact`, `change_cell` and `get` | Ints under any test that's reflexive, symmetric and transitive, and Texts under `==`. `may_spread` can be any test. |
| What cells read as after a change | Also Ints under any test at all. |
| `pack` and its `get` | Also F64s compared by their bits, and a record under a test that ignores a field. |
| Reordering cells, repeating them or listing blanks | Ints only. |
| Saving and loading | Ints, Texts, F64s and optional Ints. |

Below, a cell "reads as" a value if a lookup gives that value, or one that your test calls equal to it. The proofs rest on what Stet's own library claims, as for its sort and its formats.

Packing, a change and a lookup always end and never panic, as long as that's true of your tests. Packing or a change can still run out of memory.

Both ways to pack:
- Every listed cell reads as its value, even if that's the blank.
- Packing fails if the dimensions are bad, or a cell is outside the table or has conflicting values, and for no other reason. The position that it reports really has that fault.
- Reordering the cells, or repeating one exactly, gives the very same arrays. That isn't so if one cell is listed with two different values that your test calls equal.
- There are at most `rows * columns` slots, and the last is in use.

`pack`:
- An unlisted cell reads as the blank, and listing it as the blank gives the very same arrays.
- No value is commoner in a row than the row's default, and a cell that's equal to the default takes no slot.
- No row could be moved left into a gap, and an unused slot holds the blank.

`pack_compact`:
- An unlisted cell reads as its row's default if that may spread, and otherwise as the blank.
- A row's default is the blank, or a value that's listed in that row.
- Rows with the same entries share their slots, and every slot that's used holds an entry.
- The function that chooses a row's default leaves the fewest entries, if `may_spread` agrees on equal values. That the table gets those defaults is only tested.

`change_cell`, even on a damaged table:
- Every other row gives the very values that it did.
- The cell reads as the new value, and the rest of its row as it did. The dimensions and the defaults stay the same.
- It fails if the cell is outside the table or there are over 2^31 rows, and for no other reason. The position that it reports is the one that you gave.
- If the change is refused, or the cell was already equal to the value, the arrays stay exactly as they were.
- Other rows that shared their slots still do.
- If rows with the same entries all shared their slots, and no slot held its row's default, that's still so. `pack_compact` gives such a table, so this lasts while you keep to its test.
- After a change that does alter the arrays, if another row has equal values in slots for the same columns, the changed row shares with that row or one above it. A set is numbered by its topmost row, and every slot that's used belongs to a cell of that row. A cell that's changed to its row's default takes none. There are at most `rows * columns` slots, and the last is in use.

Lookups and saving, for both kinds of table:
- `get` returns none for a cell outside the table, and for no other, even on damaged arrays that were loaded.
- A table that Stet saves as JSON or bytes reads back in Stet as it was. So a changed cell keeps its new value.

**Only tested:**
- A lookup takes constant time. `get` has no loop, and a test of millions of lookups would time out if it searched. The compiler checks that it doesn't allocate, though not in your own build or in JavaScript.
- A compact table is tightly packed, both after packing and after a change. The proofs would allow any number of unused slots, up to the size of the table. That each set is as far left as it fits is compared with a slow, plain packer.
- The same packer checks that the fullest rows go first and how ties are settled, for both ways. For a compact table, it also checks that in packing the topmost row supplies a set's values, that a change makes no two other rows share, and that an unused slot holds the blank.
- Which of a cell's equal values is used, and which of several faults is reported.
- Loading refuses a file that's cut short, arrays whose sizes don't match, a column count or an offset that's out of range, and a table of the other kind.
- The Python above reads every cell of a saved table of either kind, and of a changed one. It answers as `get` does inside the table and outside it, even on damaged arrays. The examples above print what their comments say.
- A table of either kind that's saved as in the first example has its values upgraded, and only once. Its JSON is the table's own.
- A parser's table packs compactly in a few seconds at most, and a change is as quick.
- A change's memory is in proportion to the arrays, and its time to placing their slots, in tables of 100,000 rows with from 1 to 100,000 sets.
- A small table can be packed in a `const`.
- A program that says `must not panic` is released, if it packs, saves, loads, changes and reads tables. Its release repeats our proofs for your types and tests, and that can fail for `pack_compact` under a tolerance on integers. Use `must only panic explicitly` there.
