# Notes

## Open questions
- **What does "exactly" mean if the equality test calls different values equal,** as one that ignores case does? We take the test at its word: a lookup may give any value that it calls equal to the cell's. For exact answers, pass an exact test.
- **Is a cell that's given twice with equal values a conflict?** We accept it, since it has only one meaning, and use the first. So if the two values are equal by the test but can be told apart, their order may decide which of them is stored. That's the only way in which the order of the cells can show in a packed table.
- **Should a valid table that needs more memory than there is be a failure?** A row takes slots from its first entry to its last, so two entries can be enough, and so can billions of empty rows. The spec gives no limit, so we set none, and `pack` runs out of memory. That's the one exception to rule 4.
- **Should loading notice more damage?** Today it only refuses arrays that could crash a lookup. It could also refuse an owner that isn't a row, but the rest needs a checksum.
- **Should a table of `u8` be saved in JSON as lists of numbers?** We keep Stet's own form for such a list, which is base64. A reader in another language has to decode it.
- **Is it worth larger arrays to pack every table quickly?** The spec allows quadratic time, so we always find the commonest value and the first gap. REVIEWS.md has two kinds of table for which that's slow.

## Rules that must always hold
1. Looking up a cell gives what my table held there, blanks included, and never another row's entry.
2. A lookup takes constant time and never crashes. Outside the table it gives nothing, and not a default.
3. The same table packs into the same arrays, whatever order I give its cells in.
4. A cell that's outside the table, or that has two different values, is reported and never silently dropped. A table with neither is packed.
5. A row's commonest value takes no slots, and its other entries go into the gaps that other rows leave.
6. Arrays that I saved or embedded answer as the table that I packed did.

## Other rules
- If values tie for a row's default, the blank wins, and otherwise the leftmost does.
- A cell whose value is equal to the blank is packed as if it had been left out.
- Rows that are equally full are placed from the top down. A row with no entries has the offset 0.
- Only one fault is reported: bad dimensions, or else the first cell in the list that's outside the table, or else the first conflict in reading order.
- Listing a cell both as the blank and as another value is a conflict.
