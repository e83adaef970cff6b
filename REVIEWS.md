# Reviews

## 2027-01-08, at 4137c61
**No bug found.**

### What I tried
All of it was from separate projects that import the package.
- 200,000 drawn steps of encoding, pushing, saving, appending, comparing, uniting, trimming, lumping, renaming and moving to another book. Each was checked against a new model, written in Python. The books had up to seven values, and were of every kind, with and without off-scale values.
- Those steps for ten types of value, including odd text, extreme Ints, optionals whose value is none, lists and recursive variants, both directly and in an isolated task. Also 10,000 steps in JavaScript, and in a caller's release. Wasm is untried, as my caller wouldn't run there.
- Books on both sides of 255 and 65,535 values, a column appended to itself, rows and stored numbers that are out of range, and 50 tasks that each grow the same open book.
- Books of a million values: renaming them all, loading in 10,000 pieces, and uniting a million small books as a shuffled chain, a circle, or with a shared top value. None took over 5 s, and times grew about in proportion to size.
- Three slips planted in a copy of the renaming code, since its author saw "Not proved" notes there. The prover refused each one.

### For the owner to decide
These follow README.md, but could hurt a user.
1. **A backward scale can't be renamed in one call.** In the ordered `1` to `5`, swapping `1` with `5` and `2` with `4` fails with `ReversedOrder`. Swapping `low` with an off-scale `refused` fails with `SwitchedSide`. The ticket lists neither failure. This is the open question in NOTES.md.
2. **A reused name is matched by its spelling.** Rename `fair` to `good` and `good` to `great` in `poor < fair < good`. The old and new books then unite as `poor < fair < good < great` with no guess, though their `good`s mean different answers. And `recoding_to` the new book leaves an old `good` as `good`, where the renaming gives `great`. So a column that misses the renaming gets mixed in with no warning.
3. **A name collision has a misleading message.** The one pair `low` to `medium`, in a book that has both, says "medium is listed twice". The user listed it once.
4. **Stored numbers load under the wrong book.** A `low` that was stored with `low < medium < high` loads as `high` with `high < low`. Nothing in the saved numbers identifies their book.
5. **In JavaScript, single codes are slow even when they share a book.** Comparing or recoding each code of a book took 0.35 s for 10,000 values, and 6 s for 40,000. A native build does a million in about half a second or less. NOTES.md accepts this cost only for books that were built apart.
6. **A union reopens a trimmed book,** which you've already accepted. Trim `low` and an off-scale `refused` from `low < medium < high`, unite with an empty open book, and add both again. The scale is now `medium < high < low < refused`.

## 2027-01-08, at bc6bd33
**One small bug found.** No answer is lost or changed by it.

### The bug
**An ordered union can break a tie the other way from what NOTES.md says.**
- **Input:** unite the ordered books `z`, `a < y` and `b < y < z`.
- **Right answer:** `a < b < y < z`. NOTES.md says "Where several ordered books put values below the same one, those of the earliest of them go first." Two books put a value below `y`, and the earlier one's is `a`. That order also meets every rule in README.md.
- **What it did:** `b < a < y < z`, with the guess (`b`, `a`). That respects every book, but `a` and `b` have each other's numbers.

The sentence may be what's wrong. The ticket in 737cbe0 asked that unions keep their results. And the sentence can't always hold: `b`, `a < z` and `b < z` unite as `b < a < z`, as README.md's rule about first appearance requires.

### What I tried
All of it was from separate projects that import the package, and where the last review didn't look.
- Every list of up to four ordered, nonempty books over four values (710,233, apart from the values' names), against a search of all possible orders, and again with off-scale values mixed in. The orders were allowed ones, and the conflicts, guesses and tables were right.
- Wasm, which runs here when the caller is built with `--lib wasm`. 20,000 drawn steps for each of 20 types of value gave the same answers as for Int, and the same natively, in JavaScript and in Wasm. The types included `()`, `Bool??`, ranged Ints, u64 past 2^53, i128, bytes, dates, big integers, Box and Frozen.
- A real server on four cores, with 3,000 requests from 16 callers at once. Each pushed to one shared column, and then grew, united and trimmed its own copy. No row was lost, and no copy's new value got into the shared book.
- Up to a million values in a caller's own loops: reading between pushes, sorting by `compare`, loading in pieces on several cores, returning a union from a task, printing a huge conflict, and keys that differ only in their high bits. None took 2 s. Memory stayed level over three million small jobs that included failures.
- More ways around the check of books, by wrapper records, `..`, `swap`, JSON and editing `values()` or `table`. None compiles. Saving through JSON as README.md says, and pushing a column's own value, both work.

### For the owner to decide
These follow the rules, but could hurt a user.
1. **Trimming and then lumping can put an off-scale value on the scale.** Take `low < medium < high` with an off-scale `other`, and the rows `low`, `medium`, `medium`, `high`, `high`. Trim and then `lump_rare(2, "other")`, the sequence in README.md's first example. The book is now `other < medium < high`, and `compare` says that `other` is lower than `high`. With one row of `other` in the data, it stays off the scale. Rule 10 covers one step at a time, but README.md names only a second renaming and a reopening union as ways around it.
2. **README.md's way to place a new value fails once the value is in the book.** Encoding `medium` with the open `low < high` puts it at the top. "To put it elsewhere, unite the book with one that shows its place" then fails with `OrderConflict` for `low < medium < high`. `recoding_to` that book works.
3. **A message hides an empty or padded value.** Encoding an empty text with a closed book says " isn't in the code book". Encoding `low` with a space after it says "low  isn't in the code book", of a book that has `low`. Survey files often have both.
