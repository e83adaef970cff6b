# Reviews

## 2027-01-08, at 4137c61
**No bug found.**

### What I tried
All of it was from separate projects that import the package.
- 200,000 drawn steps of encoding, pushing, saving, appending, comparing, uniting, trimming, lumping, renaming and moving to another book. Each was checked against a new model, written in Python. The books had up to seven values, and were of every kind, with and without off-scale values.
- Those steps for ten types of value, including odd text, extreme Ints, optionals whose value is none, lists and recursive variants, both directly and in an isolated task. Also 10,000 steps in JavaScript, and in a caller's release. Wasm is untried, as my caller wouldn't run there.
- Books on both sides of 255 and 65,535 values, a column appended to itself, rows and stored numbers that are out of range, and 50 tasks that each grow the same open book.
- Books of a million values: renaming them all, loading in 10,000 pieces, and uniting a million small books as a shuffled chain, a circle, or with a shared top value. None took over 5 s, and times grew about in proportion to size.
- Three slips planted in a copy of the renaming code, since its author saw "Not proved" notes there. The prover refused each one.

### For the owner to decide
These follow README.md, but could hurt a user.
1. **A backward scale can't be renamed in one call.** In the ordered `1` to `5`, swapping `1` with `5` and `2` with `4` fails with `ReversedOrder`. Swapping `low` with an off-scale `refused` fails with `SwitchedSide`. The ticket lists neither failure. This is the open question in NOTES.md.
2. **A reused name is matched by its spelling.** Rename `fair` to `good` and `good` to `great` in `poor < fair < good`. The old and new books then unite as `poor < fair < good < great` with no guess, though their `good`s mean different answers. And `recoding_to` the new book leaves an old `good` as `good`, where the renaming gives `great`. So a column that misses the renaming gets mixed in with no warning.
3. **A name collision has a misleading message.** The one pair `low` to `medium`, in a book that has both, says "medium is listed twice". The user listed it once.
4. **Stored numbers load under the wrong book.** A `low` that was stored with `low < medium < high` loads as `high` with `high < low`. Nothing in the saved numbers identifies their book.
5. **In JavaScript, single codes are slow even when they share a book.** Comparing or recoding each code of a book took 0.35 s for 10,000 values, and 6 s for 40,000. A native build does a million in about half a second or less. NOTES.md accepts this cost only for books that were built apart.
6. **A union reopens a trimmed book,** which you've already accepted. Trim `low` and an off-scale `refused` from `low < medium < high`, unite with an empty open book, and add both again. The scale is now `medium < high < low < refused`.
