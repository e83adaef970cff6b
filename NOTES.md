# Notes

## Rules that must always hold
1. Each value in a book has one code, and the codes run from 0 with no gaps. Adding a value changes no other code, and a closed book takes no new value.
2. Recoding never changes an answer, unless I asked for it to be lumped.
3. A missing answer stays missing, and no other answer ever becomes missing.
4. A union keeps every value and every book's order. If that can't be done, I'm told of values that the books really do order incompatibly.
5. Codes from different books are never compared or mixed without recoding.
6. Trimming drops just the values that nobody used, and lumping merges just the rare ones. Neither turns an order around.
7. Whatever I add to a trimmed or lumped book, it never ranks two of the old book's values the other way round.
8. An ordered union reports no guess exactly when its books allow only one order, and swapping any one reported pair would still respect every book.
9. An off-scale value never ranks above, below or level with anything, and never causes an order conflict or a guess. So a book's order, in the rules above, is that of its on-scale values.
10. A value that's in a book both before and after a union, trim or lump is off-scale in both or in neither, whatever I then add to the new book.
11. After renaming, each row has the same number as before, and only the answers that I listed have changed, each to its own new name.
12. The sequence of the pairs never changes the new book, or whether renaming succeeds.
13. A message shows where each text that it names begins and ends, and escapes every control character, even one that a printed list leaves alone.

## Other rules
- Floats aren't values. A value has to be usable as a Map's key, as a Decimal is.
- Values are named as off-scale when a book is made. Naming one twice is harmless, and naming one that the book lacks fails as an unknown value.
- Off-scale values keep their places in the list, and are coded, stored, counted, matched and trimmed like any other.
- A new value in an open book is on-scale, and in an ordered one it goes at the top.
- Two books are the same only if the same values are off-scale. In a recoding, the target says which are.
- A grown book is a different book. The costs of adding values singly, of keeping many versions, and of comparing single codes of books that were built apart are accepted. So is that of a large book's single codes outside a native build, even if they share it.
- Failures hold the values at fault. It's accepted that a program which lists all of a call's failures needs an edit when there's a new one.
- Ordered and unordered books can't be united. Nor can books that have a value off-scale in one and on-scale in another. Those are checked in that sequence, and before any order conflict.
- An ordered union has the order, guesses or conflict that its books would give without their off-scale values. It lists those after the scale, as they first appear.
- A union's guess is part of the new book's order.
- A union is open if any of its books is.
- An ordered union places on-scale values as they first appear. Before one is placed, each book that has it, earliest first, has its lower values placed in the same way, lowest first. So `z`, `a < y` and `b < y < z` unite as `b < a < y < z`, while `z`, `b`, `a < z` and `b < z` unite as `a < b < z`. Stored numbers depend on this.
- An unordered union lists values as they first appear, off-scale or not. The union of no books is empty, unordered and closed.
- A conflict reports one circle of rankings, with at most one from each book, even if there are others.
- Lumping gives up a book's order just if the lump is on-scale, and an on-scale value that's left out lies between two on-scale values that end up in it.
- A book knows only the names that it has now, and a name that it has lost is new to it. So rules 7 and 10 compare a book only with those that it was made from.
- A lump may be a new value even in a closed book.
- If the book already has the lump's value, that stays on or off the scale. A new lump is off-scale if any value put in it is.
- An on-scale lump takes the place of the first on-scale value that ends up in it, and an off-scale lump that of the first off-scale one. If the book already has the lump's value, its rows count toward the lump. If nothing is rare, no lump is added.
- An unused value counts as rare, unless it's trimmed first. An off-scale value never does, but can be lumped by choosing it.
- Renaming counts as lumping each listed value under its new name, but all at once. Every pair speaks of the book as it was, so one's new name may be another's old value.
- A renamed value keeps its code, and stays on or off the scale. An ordered book stays ordered, and a closed one may take new names. An open one closes as it does for lumping, where a value is lost if the new book doesn't have that name.
- Renaming a value to itself is harmless, and no pairs give the same book.
- Renaming never merges. It fails, in this sequence, for an old value that the book lacks (unknown), an old value in two pairs even if they agree (repeated), a name that two values would end up with (a failure of its own), a name that would move on or off the scale, and two names that would rank the other way round.
- A renaming never turns two names around, or moves one on or off the scale. Two renamings, by way of unused names, can do either.
- It's accepted that books match a reused name by its spelling, and that stored numbers don't identify their book.
- Renaming every value of a large book doesn't take quadratic time.
- A book that loses an off-scale value to a trim or a lump is closed, even if it's unordered. It's accepted that a union with another open book reopens it without remembering what was lost.
- Recoding never adds a value to its target, even an open one. A row whose value has no new code is refused.
- Comparing a missing row gives no answer, even against another missing row.
- Ranking gives no answer for a row with an off-scale value. For two single codes it fails, after their books have been checked, and names the left value if both are off-scale.
