# Reviews

## 2027-01-06: an independent review
I read the spec, the code and the claims, and called the package from another project.
- **Values:** variants, records, optionals, tuples, Maps, stored functions, 10 MB texts and ten kinds of number or character. Most were also saved as JSON and as bytes.
- **Sizes:** diagonal, banded, triangular, random and dense tables of up to 10 million cells, with each listed cell looked up. One cell was listed 5 million times.
- **Builds:** the tests as JavaScript and as Wasm, three minutes of generated input, README.md's example, a table in a `const`, in a literal and inside a saved record, and an importer's release under `must not panic`.
- **Guards:** no input can make one of the package's fail.

`pack` and `get` gave no wrong answer.

### Bug
**README.md's way to read a table in another language gives wrong cells for a table of `u8`.** Pack a 2 × 3 `Table<u8>` whose blank is 0, with a 7 at row 0, column 1, and save it as JSON. Follow the formula in Python. Row 0 should be 0, 7, 0, since that's what the table held. It's "A", "B", "A", with no error. The JSON is `{"columns":3,"defaults":"AAA=","offsets":[-1,0],"owners":[0],"values":"Bw=="}`.

Fixed: README.md's reader now decodes the base64, and test/reader.sh runs it.

### For the owner to decide
The spec allows each of these, or doesn't say. The author named all but the last.

The owner has since settled the six that were open questions, all as the package does it. NOTES.md has the rules.

| Case | What I saw | What could be done |
|-|-|-|
| A row's entries are far apart | Two cells that are 10^8 columns apart take 1.2 GB. At 2^56 apart, the program stops as out of memory, and `catch` doesn't see it. Empty rows take 55 bytes each, so the 2^31 that are allowed would need over 100 GB. | Give `pack` a limit on slots, and a failure for it. Today a caller can survive it by `tasks.isolated` with a memory limit. |
| A cell is listed twice, with values that are equal but can be told apart | Under a test that ignores case, "Go" then "GO" stores "Go", and the reverse stores "GO". The spec says that order never matters. | Refuse every repeated cell, even a harmless one. The test alone can't tell the two cases apart. |
| The test isn't exact | With `==` on floats and a blank of 0.0, a cell of -0.0 reads back as 0.0. A cell that's listed twice as NaN is a conflict. | Nothing, short of ignoring the user's test. README.md gives an exact one for floats. |
| A saved table is damaged, but keeps its sizes | With an owner changed from 0 to 7 in a table of two rows, it loads, and a cell of 5 reads as 0. | Refuse an owner that isn't a row. Only a checksum would catch the rest, and that would rule out writing a table by hand. |
| A row is over half full, and its values differ | 200,000 distinct values take 7 ms in a row of 400,000 columns, and 19 s in a row of 399,999. | Count only the values that could outnumber the blanks, which is quick unless the row is nearly full. For a full row, give up the exact commonest value, or ask for a hash. |
| Many rows have a long run, and no two have the same shape | Row n has columns 0 to 999, and column 1,000 + n. 1,000 rows take 0.7 s, and 10,000 take 100 s. | Give up on a gap after some tries, which makes the arrays larger. |
| Saving awkward values | A reader that holds numbers as floats rounds an offset past 2^53. Saving a `Table<Int??>` is refused as the program is built. | Nothing. Both come from Stet's formats. |
| A large table in a `const` | The benchmark's parser table builds with 2,000 rows. With 4,000 or its full 7,000, the build stops at Stet's limit of a billion steps. | Save it as bytes and `embed` those, which builds in 0.5 s. README.md now says so. |

## 2027-01-06: a review of compact tables and changes
I found no bug. I read the spec, the tickets, the code and the claims, and called the package from other projects.
- **Answers:** 30,000 random tables and 360,000 changes, against a packer written in Python from the tickets. They had many ties and like rows, repeated cells, odd text, a test that ignores case, and changes just outside the table. A fifth were damaged. Each was saved and loaded before every change, and read by README.md's reader after it.
- **Values:** twelve types, such as bytes, floats, optionals, variants and an empty record, each changed, saved and loaded. I also tried a new value that's borrowed from the same table, NaN as the blank, a change with the wrong blank, and the last of 2^56 columns.
- **Sizes:** eighteen shapes, of up to 27 million cells or 5 million rows. The slowest packed in 6 s, and every 7,000 × 550 one in under 2 s. A change took about as long as packing, or less.
- **Builds:** the tests as JavaScript and as Wasm, a change in a `const`, and importers' releases under `must not panic`.

### For the owner to decide
README.md already named all but the second. The first three have since been fixed.

| Case | What I saw | What could be done |
|-|-|-|
| README.md's Python reader is asked for a cell outside the table | In the table `s1 r1 . r1 .`, `. . r2 . .`, `. s2 . s2 .`, row 0, column 5 reads as `r1`, and row -1, column 1 as `s2`, with no error. Row 3 raises IndexError. README.md says that the reader is for cells inside the table, but case 7 of the ticket on changes could mean that it too gives nothing for row 3 and column 5. A parser that passed it an unknown token would reduce. | Have the reader test the row and the column, as `get` does. |
| An importer says `must not panic`, and calls `change_cell` | Put that line above README.md's example of a change, and `stet release` refuses it: "`change_cell` may panic". It does for Ints and a variant too, while `pack` and `pack_compact` are released with all three. I saw no panic, and the importer's own `claim never panics` about the same call is proved, so the fault may be Stet's. | Find out why it's refused. Today the importer can say `must only panic explicitly`, and README.md now says so. |
| A small saved table has many rows that share | 200,000 rows that share 550 entries are 1.2 MB of JSON, and one change takes 3 GB and 1 s. With 7,000 rows it takes 100 MB. | Copy each set's entries once, and not each row's. |
| A table that's written by hand has one set at many offsets | In a 5,000 × 5,000 band, where each row is the one above moved left by one, one change turns 10,000 slots into 25 million, and takes 900 MB. | Leave alone the rows that a change doesn't touch. Packing never gives such a table. |
| A change is far from its row's other entries | At 10^8 columns away it takes 1.1 GB. At 2^56 the program stops as out of memory. | Nothing, since the owner has settled that there's no limit on slots. |

## 2027-01-06: a review of real tables, saved files and other hosts
I found no bug. I looked where the last review didn't, and called the package from other projects.
- **Parsers:** the LR(1) tables of 1,000 random grammars, each on every text of up to 6 tokens. Packed either way, and with a shift changed to an error, each parsed as the unpacked table did. Changing the shift back gave the first arrays. README.md's parser was right on 797,000 texts, and on some that aren't ASCII.
- **Other tables:** Unicode's categories and names, tries, a grid's matrix, graphs of up to 10 million edges, columns that are multiples of 2^32, and a table whose values are tables.
- **Damaged files:** 20 million copies of saved tables, in JSON and bytes, with bytes changed, added or dropped. A million loaded, and none as the other kind. No lookup or change crashed, and each change kept the other cells. A file that holds a table twice is refused.
- **Earlier versions:** 3,000 tables are saved byte for byte as three earlier versions saved them, one of which had compact tables. `pack` is no slower than it was before those, and an importer that has recorded its saved types still releases after an upgrade.
- **Hosts:** 3,000 tables and their changes gave the same answers in JavaScript, in Wasm and from eight Python threads, with columns around 2^31, 2^32, 2^53 and 2^56. Eight tasks each changed a copy of an embedded 7,000 × 550 table, and none saw another's change.
- **Bad tests:** 100,000 random tests, mostly not reflexive, symmetric or transitive, crashed neither packing nor a change.

### For the owner to decide
README.md warns of the cause of all but the last. Since then, a change to a trie is quick, a change leaves the other rows alone, and README.md shows how to save a type that has versions. Packing a trie compactly is still slow.

| Case | What I saw | What could be done |
|-|-|-|
| A trie is packed compactly | A trie of 100,000 random words over 26 letters, some much commoner than others, has 399,000 rows. Most have one entry, and no two have the same. `pack` takes 0.5 s. `pack_compact` takes 4 minutes for the same number of slots, and one change takes as long again. With 300,000 words I stopped the run after 17 minutes. It's README.md's case of many rows with entries in the same columns, but an ordinary dictionary meets it. | Let the caller give a hash, which would find the same sets. Or say in README.md that a trie should use `pack`. The owner has settled that small arrays matter more than quick packing. |
| The test allows a small difference, and a table is changed many times | Take floats as equal within 0.1, and pack the rows `1.0 . .` and `1.0 . .` with a blank of 0 and nothing spreading. Change row 0, column 0 to 0, 1.05, 0, 1.1, and so on to 2. Row 1 was never changed, but its 1.0 now reads as 2, with no error. Packing alone kept every listed cell within its test's tolerance, in 100,000 random tables of Ints. README.md asks for a transitive test, which this isn't, though test/importer.sh uses one like it. | Say in README.md that a tolerance isn't transitive, and that its errors add up over changes. Or have a changed row take the values of the set that it joins. |
| A change is given a looser test than packing was | Pack `s1 . .`, `S1 . .`, `. E .` and `. . .` exactly, with the blank `e` and nothing spreading. Change row 3, column 2 to `s9` under a test that ignores case. Row 1's `S1` now reads as `s1`, and row 2's `E` as `e`. README.md says to pass the same test, but a saved table doesn't record it, and the ticket's case 5 passes a looser one. | Leave alone the rows that a change doesn't touch. |
| The value's type gets a new version after a table is saved as JSON | Save a table of `Item { price: 3 }` by `json.encode`, as README.md does. Then give `Item` a version 2, whose `upgrade` turns dollars into cents. A table inside a record that says `is_saved = true` loads with 300. One of either kind that was saved alone loads with 3, and the release passes. That's Stet's rule for any JSON that isn't marked as saved. Stet does refuse the program if no saved type holds an `Item`, or if the table was saved as bytes and its type recorded. | Say in README.md to save a table inside such a record if its values' type may change. |
