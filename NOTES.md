# Notes

## Open questions
None.

## Rules that must always hold
Of both ways to pack:
1. A lookup takes constant time and never crashes. Outside the table it gives nothing, and not a default.
2. The same listed cells pack into the same arrays, whatever order I give them in.
3. A cell that's outside the table, or that has two different values, is reported and never silently dropped. A table with neither is packed.
4. Arrays that I saved or embedded answer as the table that I packed did, even if I saved them with an earlier version. README.md's reader answers as a lookup does, inside the table and outside it.

Of an ordinary table:

5. Looking up a cell gives what my table held there, blanks included, and never another row's entry. Listing a blank is the same as leaving it out.
6. A row's commonest value takes no slots, and its other entries go into the gaps that other rows leave.

Of a compact table:

7. Every cell that I listed reads back, blanks included. Any other cell reads as the blank, or as a value that I listed in that same row when I packed it, and allowed to spread. A cell that I've changed counts as listed with its new value.
8. Rows with the same entries never take slots twice, and sharing never changes what a cell reads as. That stays so after changes, if the table is packed and changed under one reflexive, symmetric and transitive test.
9. After a change, that cell reads as the new value, and still does once the table is saved and loaded.
10. A change that's refused leaves the table as it was.
11. Changing a table that loads never crashes, even if it's damaged, short of running out of memory.
12. A change never alters what any other row reads as, whatever test I pass, even in a damaged table. They're the very same values, and not merely equal ones.

## Other rules
The owner has settled these, for both ways:
- The equality test is taken at its word, in the rules above too, apart from rule 12. A lookup may give any value that it calls equal to the cell's.
- A cell may be repeated with equal values, and the first is used. If they can be told apart, their order may decide which is stored. That's the one exception to rule 2.
- There's no limit on slots. Two entries that are far apart can run the program out of memory, and so can billions of empty rows. That's the one exception to rule 3.
- Loading only refuses arrays that could crash a lookup. Other damage may give wrong cells.
- A table of `u8` is saved in JSON with its lists in base64, which a reader in another language has to decode.
- Small arrays matter more than quick packing, so the best default, the first gap and every row that can share are always found. README.md and REVIEWS.md have the kinds of table for which that's slow.

Also for both ways:
- If values tie for a row's default, the blank wins, and otherwise the one that's listed furthest left does.
- Rows that are equally full are placed from the top down. A row with no entries has the offset 0.
- Only one fault is reported: bad dimensions, or else the first cell in the list that's outside the table, or else the first conflict in reading order.
- Listing a cell both as the blank and as another value is a conflict.

For an ordinary table:
- A cell whose value is equal to the blank is packed as if it had been left out.

For a compact table:
- An unlisted cell reads as its row's default if that may spread, and otherwise as the blank.
- A row's entries are its cells that don't read as its default. When it's packed, the default is the blank or a value that's listed in the row, whichever leaves the fewest entries, even if it can't spread.
- Rows whose entries are in the same columns, with equal values, use one set of slots, even if their defaults differ. The topmost supplies the values, and the set is placed as that row would be.
- A listed value that's equal to the blank counts as a listed blank. Under a default that can't spread it's packed as the blank itself, as in an ordinary table.

For a change to one cell of a compact table:
- The row keeps its default, even if no cell lists it any more, and the new value doesn't spread. A cell that's changed to the default takes no slot.
- If the cell already reads as a value that's equal to the new one, the arrays stay exactly as they are, even if they're damaged.
- Any other change places all the sets again, by the rules above. Two other rows share afterwards just if they had the same set and offset before.
- When a change looks for a row with the same entries, a row's entries are the cells that it has slots for. So a cell that wasn't changed keeps its slot, even if the change's test calls it equal to its row's default.
- The new value is stored as it's given, even if it's equal to the blank, unless the row joins another, which supplies an equal one.
- A cell that's outside the table is reported with its position. A table with over 2^31 rows, which packing never gives, is refused as having bad dimensions.
