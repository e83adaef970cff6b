# Notes

## Open questions about the spec
- **Where does a value go when ordered books don't say?** `low < high` and `low < medium` leave `high` and `medium` open. The spec allows only success or a conflict, so the union succeeds. Values are taken as they first appear, each preceded by whatever has to rank below it, which here gives `low < high < medium`. That choice then counts as part of the new book's order, so many books should be united in one call, and not two at a time.
- **Where does a new value go in a book that's both open and ordered?** At the top, so that no code changes. To put it elsewhere, unite the book with one that shows its place.
- **Is an open book still the same book once it has grown?** No. Each version is a book of its own, so a code that was taken before an `add` has to be recoded before it's compared with one taken after, and keeping many versions takes quadratic memory. The alternative is for versions to share their values and accept each other's codes. Then `values()` would have to return a copy, and finding a value in a grown book would be slower.
- **What happens to the order when the lumped values aren't neighbors?** No place for the lump would be true, so the new book is unordered.
- **Can an ordered book be united with an unordered one?** No. It's refused, since the answer would either lose an order or invent one.
- **Does "values of any type" include floats?** No. A value has to be usable as a Map's key, which a float isn't in Stet. A Decimal is.

## Rules that must always hold
1. Each value in a book has one code, and the codes run from 0 with no gaps. Adding a value changes no other code, and a closed book takes no new value.
2. Recoding never changes an answer, unless I asked for it to be lumped.
3. A missing answer stays missing, and no other answer ever becomes missing.
4. A union keeps every value and every book's order. If that can't be done, I'm told of values that the books really do order incompatibly.
5. Codes from different books are never compared or mixed without recoding.
6. Trimming drops just the values that nobody used, and lumping merges just the rare ones. Neither turns an order around.
7. Whatever I add to a trimmed or lumped book, it never ranks two of the old book's values the other way round.
8. An ordered union reports no guess exactly when its books allow only one order, and swapping any one reported pair would still respect every book.

## Other rules
- A union is open if any of its books is.
- A lump may be a new value even in a closed book.
- Where several ordered books put values below the same one, those of the earliest of them go first. So `z`, `b`, `a < z` and `b < z` unite as `a < b < z`.
- An unordered union lists values as they first appear. The union of no books is empty, unordered and closed.
- A conflict reports one circle of rankings, with at most one from each book, even if there are others.
- A lump takes the place of the first value that ends up in it. If the book already has the lump's value, its rows count toward the lump. If nothing is rare, no lump is added.
- An unused value counts as rare, unless it's trimmed first.
- Recoding never adds a value to its target, even an open one. A row whose value has no new code is refused.
- Comparing a missing row gives no answer, even against another missing row.
