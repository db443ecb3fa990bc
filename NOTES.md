# Notes

## Open questions
None.

## Rules that must always hold
1. A lookup takes constant time and never crashes. Outside the table it gives nothing, and not a default.
2. Every cell that I listed reads back, blanks included, and a cell that I've changed counts as listed with its new value. Any other reads as the blank or, in a compact table, as a value that I listed in that row when I packed it, and allowed to spread. No cell reads as another row's entry, however the rows share.
3. The same listed cells pack into the same arrays, whatever order I give them in. In an ordinary table, listing a blank is the same as leaving it out.
4. A cell that's outside the table, or that has two different values, is reported and never silently dropped. A table with neither is packed.
5. Arrays that I saved or embedded answer as the table that I packed or changed did, even if I saved them with an earlier version. README.md's reader answers as a lookup does, inside the table and outside it.
6. In an ordinary table, a row's commonest value takes no slots, and its other entries go into the gaps that other rows leave.
7. In a compact table, rows with the same entries never take slots twice. That stays so after changes, if the table is packed and changed under one reflexive, symmetric and transitive test.
8. A change never alters the very values that any other row reads as, whatever test I pass, and one that's refused alters nothing. Changing a table that loads never crashes. All of that holds for a damaged table too.

The owner has settled three exceptions:
- The equality test is taken at its word, apart from rule 8.
- A cell may be repeated with equal values, and the first is used. So if they can be told apart, their order may decide which is stored.
- There's no limit on slots, so packing or a change can run out of memory.

## Other rules
For both ways to pack:
- Small arrays matter more than quick packing, so the best default, the first gap and every row that can share are always found.
- If values tie for a row's default, the blank wins, and otherwise the one that's listed furthest left does.
- The fullest rows are placed first, and equally full ones from the top down, each as far left as it fits. A row with no entries has the offset 0, and an unused slot holds the blank.
- Only one fault is reported: bad dimensions, or else the first cell in the list that's outside the table, or else the first conflict in reading order. Listing a cell both as the blank and as another value is a conflict.
- A listed value that's equal to the blank is packed as the blank itself, unless its row is compact and has a default that may spread.
- Loading only refuses arrays whose sizes don't match, a column count or an offset that's out of range, and the other kind of table. An owner or a set that isn't a row still loads.

For a compact table:
- A row's default is whichever of the blank and its listed values leaves the fewest entries. It may be a value that can't spread, and the row's unlisted cells then need entries. So if nothing may spread, every cell reads as it does after `pack`.
- A set has the number of its topmost row. In packing, that row supplies the values, and the set is placed as that row would be.

For a change:
- The row keeps its default even if no cell lists it any more. The sets are placed again by the rules above, so the arrays needn't be those that packing afresh would give.
- The changed row joins the topmost row that has the same entries, whether that's above or below it. Here a row's entries are the cells that it has slots for, even if the change's test calls one equal to the default.
- Two other rows share afterwards just if they had the same set and offset before.
- The new value is stored as it's given, even if it's equal to the blank, unless the row joins another.
- A table of over 2^31 rows, which packing never gives, is refused with `:bad_dimensions`.
