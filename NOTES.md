# Notes

## Rules that must always hold
1. Each value in a book has one code, and the codes run from 0 with no gaps. Adding a value changes no other code, and no value can be added to a closed book.
2. Recoding never changes an answer, unless I asked for it to be lumped or renamed. A missing answer stays missing, and no other answer ever becomes missing.
3. Codes from different books are never compared or mixed without recoding.
4. An off-scale value never ranks above, below or level with anything, and never causes an order conflict or a guess. A book's order is that of its on-scale values.
5. A union keeps every value, and each ordered book's order of its on-scale values. If those orders can't all be kept, I'm told of values that the books really do order incompatibly.
6. An ordered union reports no guess exactly when its books allow only one order of their on-scale values, and swapping any one reported pair would still respect every book.
7. Trimming drops just the values that nobody used. Lumping puts into the lump just the values that I chose, or just the rare, on-scale ones if I asked for those. Neither turns an order around.
8. After renaming, each row has the same number as before, and only the answers that I listed have changed, each to its own new name. The sequence of the pairs never changes the new book, or whether renaming succeeds.
9. Whatever I add to a trimmed, lumped or renamed book, it never ranks two values the other way round from the book that it was directly made from.
10. A value that's in a book both before and after one union, trim, lump or renaming is off-scale in both or in neither, whatever I then add to the new book.
11. A message shows where each text that it names begins and ends, and escapes every control character, even one that a printed list leaves alone.

## Other rules
- Naming a value twice as off-scale, or choosing it twice for a lump, is harmless. Naming one as off-scale that the book lacks fails as an unknown value.
- Ranking two single codes checks their books before it looks for an off-scale value, and names the left value if both are off-scale.
- An ordered union places on-scale values as they first appear. Before one is placed, each book that has it, earliest first, has its lower values placed in the same way, lowest first. So `z`, `a < y` and `b < y < z` unite as `b < a < y < z`, while `z`, `b`, `a < z` and `b < z` unite as `a < b < z`. The off-scale values follow as they first appear. Stored numbers depend on this.
- The union of no books is empty, unordered and closed.
- An order conflict reports just one circle of rankings, even if there are others.
- If a book already has the lump's value, that value's rows count toward the lump. If nothing is rare, no lump is added.
- Renaming a value to itself is harmless, and a renaming with no pairs gives the same book.
- A call may gain a new failure, even though a program that lists all of its failures then needs an edit.
