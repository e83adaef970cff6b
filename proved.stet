// Laws about whole jobs, which take several calls. They're stated by the rows that a user would
// read before and after, and not by tables. The package's users can't import this file.

// This covers the whole package. In codebook.stet it would bind each user's release too, which
// would then have to prove the same guards without the claims that they rest on, and would fail.
must only panic explicitly

import ./codebook { Book, Column, Recoding, Tally }

// Any rows that a book accepts come back from what README.md says to save.
pub fn saved_and_loaded(book: Book<Text>, rows: [Text?]) -> Column<Text> {
  claim succeeds == rows.all(row => book.accepts(row))
  claim if succeeds {
    result.holds(rows) and result.book().has_same_off_scale(book)
  }

  column = Column.encode(book, rows)
  saved = column.book()
  loaded = Book<Text>.new_with_off_scale(
    saved.values(),
    saved.order,
    saved.growth,
    saved.off_scale_values(),
  )
  Column.from_numbers(loaded, column.numbers())
}

// A column can always be trimmed. It loses no answer, and its book is left with no unused value.
pub fn trimmed(column: Column<Text>) -> Column<Text> {
  claim succeeds and result.values() == column.values()
  claim succeeds and every value in result.book().values() { column.rows_with(value) > 0 }

  column.tally().trim().apply(column)
}

// A column can always be lumped, and only its rare answers change.
pub fn lumped(column: Column<Text>, min_count: Int, into: Text) -> Column<Text> {
  claim succeeds and result.size() == column.size()
  claim succeeds and every row in 0..column.size() {
    if column.value(row) is some(value) and column.rows_with(value) < min_count {
      result.value(row) == into
    } else {
      result.value(row) == column.value(row)
    }
  }

  // An answer that ranked below another never comes to rank above it.
  claim if succeeds and result.book().order == :ordered { not reverses_any(column, result) }

  column.tally().lump_rare(min_count, into).apply(column)
}

// Whatever is added to a trimmed book, it never ranks two of the old book's values the other way
// round. `grown` stands for any book that adding, pushing and encoding could make of it.
pub proof fn trimmed_and_grown(tally: Tally<Text>, grown: Book<Text>) {
  claim if grown.grew_from(tally.trim().target) { not contradicts(grown, tally.book()) }
}

// The same goes for each kind of lumping.
pub proof fn rare_lumped_and_grown(
  tally: Tally<Text>,
  min_count: Int,
  into: Text,
  grown: Book<Text>,
) {
  claim if grown.grew_from(tally.lump_rare(min_count, into).target) {
    not contradicts(grown, tally.book())
  }

  if tally.lump_rare(min_count, into) returns lumping { regrouped_and_grown(lumping, into, grown) }
}

pub proof fn lumped_and_grown(book: Book<Text>, values: [Text], into: Text, grown: Book<Text>) {
  claim if book.lump(values, into) returns lumping and grown.grew_from(lumping.target) {
    not contradicts(grown, book)
  }
}

// A value that's in both books recodes to itself, so it's still in its place among the others.
proof fn regrouped_and_grown(lumping: Recoding<Text>, into: Text, grown: Book<Text>) {
  require lumping.is_regrouping()
  require every value in lumping.source.values() {
    lumping.becomes(value) == value or lumping.becomes(value) == into
  }

  claim if grown.grew_from(lumping.target) { not contradicts(grown, lumping.source) }
}

// Lumping only costs a book its order if some other value lies between two that are merged.
// `lump` and `lump_rare` both claim what the first line requires.
pub proof fn neighbors_keep_order(lumping: Recoding<Text>) {
  require lumping.is_regrouping() and lumping.numbers_in_turn()
  require lumping.source.order == :ordered

  claim (lumping.target.order == :ordered) == merges_only_neighbors(lumping)
}

// Once two columns' books are united, the columns can always be joined, and no answer changes.
pub fn joined(first: Column<Text>, second: Column<Text>) -> Column<Text>? {
  claim succeeds
  claim if succeeds and result is some(both) { both.values() == first.values() + second.values() }
  claim if first.book().order == :unordered and second.book().order == :unordered {
    succeeds and result is not none
  }

  union = Book.unite([first.book(), second.book()]) catch _ { return none }
  var both = union.recodings[0].apply(first)
  both.append(union.recodings[1].apply(second))
  both
}

// If an ordered union reports no guess, its order is the only one that its books allow.
pub proof fn no_guess_means_one_order(books: [Book<Text>], other: Book<Text>) {
  claim if Book.unite(books) returns union
      and union.book.order == :ordered
      and union.guesses.is_empty() {
    allow(books, other) == (other.values() == union.book.values())
  }

  if Book.unite(books) returns union
      and union.book.order == :ordered
      and union.guesses.is_empty()
      and allow(books, other) {
    same_neighbors_same_order(union.book, other, union.book.size())
  }
}

// Two books with the same values and the same neighbors agree on their first `count` values.
proof fn same_neighbors_same_order(book: Book<Text>, other: Book<Text>, count: Int) {
  require 0 <= count <= book.size() and keeps_neighbors(other, book)
  require every value: Text { book.has(value) == other.has(value) }

  claim count <= other.size() and every at in 0..count { other.values()[at] == book.values()[at] }
  claim if count == book.size() { other.values() == book.values() }

  if count > 0 {
    same_neighbors_same_order(book, other, count - 1)
    neighbors_chain(book, other, count - 1)
    prove other.has(book.values()[count - 1])
    prove book.has(other.values()[count - 1])
  }

  prove if count < other.size() { book.has(other.values()[count]) }
}

// Going from neighbor to neighbor, `other` has the value at `low` below all the later ones.
proof fn neighbors_chain(book: Book<Text>, other: Book<Text>, low: Int) {
  require 0 <= low < book.size() and keeps_neighbors(other, book)
  decreases book.size() - low

  claim every high in low + 1..book.size() {
    other.lists_before(book.values()[low], book.values()[high])
  }

  if low + 1 < book.size() { neighbors_chain(book, other, low + 1) }
}

// If it does report one, swapping that pair gives a second order that they allow.
pub fn with_guess_swapped(books: [Book<Text>], at: Int) -> Book<Text>? {
  claim succeeds
  claim if succeeds and Book.unite(books) returns union and union.guesses.get(at) is some(guess) {
    result is some(swapped)
      and allow(books, swapped)
      and union.book.lists_before(guess.lower, guess.higher)
      and swapped.lists_before(guess.higher, guess.lower)
  }

  union = Book.unite(books) catch _ { return none }
  guess = try union.guesses.get(at)
  var values = copy union.book.values()
  values.swap(try values.find(guess.lower), try values.find(guess.higher))
  other = Book<Text>.new(values, :ordered, :closed)

  // The two are neighbors, so no other pair changes places.
  prove every a: Text {
    every b: Text {
      if union.book.lists_before(a, b) and not (a == guess.lower and b == guess.higher) {
        other.lists_before(a, b)
      }
    }
  }

  other
}

// Two books only count as the same if each number means the same value in both.
pub proof fn same_books(a: Book<Text>, b: Book<Text>) {
  claim (a == b)
    == (a.values() == b.values()
      and a.order == b.order
      and a.growth == b.growth
      and a.has_same_off_scale(b))
}

// However a column was made, its rows are no wider than its book needs.
pub proof fn rows_are_small(column: Column<Text>) {
  claim if column.book().size() <= 255 { column.row_size() == 1 }
  claim if column.book().size() <= 65_535 { column.row_size() <= 2 }
}

// Whether `whole` lists just the books' values, in an order that suits them all.
pub spec fn allow(books: [Book<Text>], whole: Book<Text>) -> Bool {
  whole.has_just_values_of(books) and every book in books { whole.respects(book) }
}

// Whether `other` has each two neighbors of the book the same way round.
spec fn keeps_neighbors(other: Book<Text>, book: Book<Text>) -> Bool {
  every at in 1..book.size() { other.lists_before(book.values()[at - 1], book.values()[at]) }
}

// Whether `later` ranks some two values the other way round from `earlier`.
pub spec fn contradicts(later: Book<Text>, earlier: Book<Text>) -> Bool {
  later.order == :ordered and any a: Text {
    any b: Text { earlier.lists_before(a, b) and later.lists_before(b, a) }
  }
}

pub spec fn reverses_any(before: Column<Text>, after: Column<Text>) -> Bool {
  any i in 0..before.size() {
    any j in 0..before.size() { ranks_below(before, i, j) and ranks_below(after, j, i) }
  }
}

pub spec fn ranks_below(column: Column<Text>, i: Int, j: Int) -> Bool {
  0 <= i < column.size()
    and 0 <= j < column.size()
    and column.value(i) is some(a)
    and column.value(j) is some(b)
    and column.book().lists_before(a, b)
}

pub spec fn merges_only_neighbors(lumping: Recoding<Text>) -> Bool {
  values = lumping.source.values()
  every high in 0..values.size {
    every middle in 0..high {
      every low in 0..middle {
        if lumping.becomes(values[low]) == lumping.becomes(values[high]) {
          lumping.becomes(values[middle]) == lumping.becomes(values[high])
        }
      }
    }
  }
}
