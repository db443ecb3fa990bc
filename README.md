# sparsetable
A Stet package that packs a sparse two-dimensional table into flat arrays, such as a parser's action table or a game's terrain rules. Each row's commonest value becomes its default, and its other entries slide into the gaps of one array that all the rows share. A lookup takes constant time.

Add it to your project with `stet add PATH/TO/THIS/FOLDER local/sparsetable`, and then:

```stet
import json
import local/sparsetable { Cell, Table }

fn main() {
  cells: List<Cell<Text>> = [
    Cell { row: 0, column: 1, value: "shift" },
    Cell { row: 1, column: 0, value: "reduce" },
    Cell { row: 1, column: 1, value: "reduce" },
    Cell { row: 1, column: 2, value: "accept" },
  ]

  // There are 2 rows and 3 columns, and the cells that aren't listed hold "error".
  actions = sparsetable.pack(2, 3, cells, "error", (a, b) => a == b)
  Console.print(actions.get(0, 1) else "outside")  // shift
  Console.print(actions.get(0, 2) else "outside")  // error
  Console.print(actions.get(2, 0) else "outside")  // outside

  saved = json.encode(actions)
  loaded = json.decode<Table<Text>>(saved)
  Console.print("{loaded.defaults} {loaded.values}")  // ["error", "reduce"] ["shift", "accept"]
}
```

demo/main.stet is a longer example, which packs its table in a `const` as the program is built.

## Packing
`pack(rows, columns, cells, blank, equal)` takes values of any type that can be copied and holds no borrows. Rows and columns count from 0.

`equal` should be reflexive, symmetric and transitive. A lookup may give any value that it calls equal to the cell's, so pass an exact test for exact answers. For floats, that's `a.bits() == b.bits()`.

The same table packs into the same arrays, whatever the order of its cells, and whether its blanks are listed or left out. A cell may be listed again with an equal value. The first is used, so order can show only if your test calls two different values for one cell equal.

| It fails with | If |
|-|-|
| `:bad_dimensions` | There aren't from 0 to 2^31 rows, and from 0 to 2^56 columns. |
| `:outside(position)` | A cell isn't in the table. |
| `:conflict(position)` | A cell is listed with two values that aren't equal. |

## The arrays
`get(row, column)` returns a cell's value, or none if it's outside the table. `rows()` and `columns` are the dimensions.

A `Table` is plain data, which you can save as JSON or bytes, or write out as a literal. To read it in another language:

    slot = offsets[row] + column     (an offset may be negative)
    cell = values[slot]              if 0 <= slot < size of owners, and owners[slot] == row
           defaults[row]             otherwise

A slot that no row uses has the owner -1, which is `no_owner`, and holds the blank.

## Time and space
The fullest rows are placed first, each as far left as it fits. That isn't always the smallest packing, and it can take quadratic time. So can choosing the default of a mostly filled row that has many distinct values and no majority.

Memory grows with the rows, the listed cells and the slots. A row needs slots from its first entry to its last, so two entries that are billions of columns apart can run the program out of memory. There are never more than `rows * columns` slots, so limit the dimensions if they come from outside.

These are from bench/main.stet, on random tables. A lookup took 7 to 30 ns.

| Table | Listed cells | Slots | Time to pack |
|-|-:|-:|-:|
| 7,000 × 550 | 201,000 | 431,000 | 0.1 s |
| 100,000 × 1,000 | 993,000 | 1,045,000 | 2 s |
| 1,000,000 × 8 | 1,379,000 | 1,379,000 | 0.4 s |
| 2,000 × 1,000,000 | 1,007,000 | 23,302,000 | 15 s |

## What's proved
- In a table that `pack` returns, every listed cell reads back as its value and every other cell as the blank, or as something that your test calls equal to that.
- `get` never panics, even on arrays that were loaded, and returns none just for a cell outside the table.
- `pack` fails just if the dimensions are bad, or a cell is outside the table or has conflicting values. The position that it reports really has that fault.

The proofs are checked for Ints and Texts under `==`, and for records under a test that ignores a field (proved.stet). Those about `pack` cover the calls that don't panic or run out of memory.

**Checked on every call:** no two entries get the same slot. The search for gaps isn't proved, so `pack` would panic if it were wrong.

**Only tested:** that `pack` doesn't panic, that the order of the cells makes no difference, that each default is its row's commonest value, that rows take the first gap that fits, and that a saved table reads back. The tests compare the arrays with those of a slow, plain packer. That a lookup takes constant time isn't a claim, but `get` has no loop.
