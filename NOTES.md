# Notes

## Open questions about the spec
None.

## Rules that must always hold
1. Each value in a book has one code, and the codes run from 0 with no gaps. Adding a value changes no other code, and a closed book takes no new value.
2. Recoding never changes an answer, unless I asked for it to be lumped.
3. A missing answer stays missing, and no other answer ever becomes missing.
4. A union keeps every value and every book's order. If that can't be done, I'm told of values that the books really do order incompatibly.
5. Codes from different books are never compared or mixed without recoding.
6. Trimming drops just the values that nobody used, and lumping merges just the rare ones. Neither turns an order around.
7. Whatever I add to a trimmed or lumped book, it never ranks two of the old book's values the other way round.
8. An ordered union reports no guess exactly when its books allow only one order, and swapping any one reported pair would still respect every book.

## Other rules
- Floats aren't values. A value has to be usable as a Map's key, as a Decimal is.
- A new value in an open, ordered book goes at the top.
- A grown book is a different book. The costs of adding values singly, of keeping many versions, and of comparing single codes of books that were built apart are accepted.
- Failures hold the values at fault.
- Ordered and unordered books can't be united.
- A union's guess is part of the new book's order.
- A union is open if any of its books is.
- Where several ordered books put values below the same one, those of the earliest of them go first. So `z`, `b`, `a < z` and `b < z` unite as `a < b < z`.
- An unordered union lists values as they first appear. The union of no books is empty, unordered and closed.
- A conflict reports one circle of rankings, with at most one from each book, even if there are others.
- Lumping values that aren't neighbors gives an unordered book.
- A lump may be a new value even in a closed book.
- A lump takes the place of the first value that ends up in it. If the book already has the lump's value, its rows count toward the lump. If nothing is rare, no lump is added.
- An unused value counts as rare, unless it's trimmed first.
- Recoding never adds a value to its target, even an open one. A row whose value has no new code is refused.
- Comparing a missing row gives no answer, even against another missing row.
