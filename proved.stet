// Laws about whole jobs, which take several calls. They're stated by the rows that a user would
// read before and after, and not by tables. The package's users can't import this file.

// This covers the whole package. In codebook.stet it would bind each user's release too, which
// would then have to prove the same guards without the claims that they rest on, and would fail.
must only panic explicitly

import ./codebook { Book, Column, Guess, Recoding, Tally, off_scale_is_stored_one_way, new_name }

// Any rows that a book accepts come back from what README.md says to save.
pub fn saved_and_loaded(book: Book<Text>, rows: [Text?]) -> Column<Text> {
  claim succeeds == rows.all(row => book.accepts(row))
  claim if succeeds {
    result.holds(rows) and result.book().has_same_off_scale(book)
  }

  column = Column.encode(book, rows)
  saved = column.book()
  loaded = Book<Text>.new_with_off_scale(
    saved.values(),
    saved.order,
    saved.growth,
    saved.off_scale_values(),
  )
  Column.from_numbers(loaded, column.numbers())
}

// A column can always be trimmed. It loses no answer, and its book is left with no unused value.
pub fn trimmed(column: Column<Text>) -> Column<Text> {
  claim succeeds and result.values() == column.values()
  claim succeeds and every value in result.book().values() { column.rows_with(value) > 0 }

  column.tally().trim().apply(column)
}

// A column can always be lumped, and only its rare, on-scale answers change.
pub fn lumped(column: Column<Text>, min_count: Int, into: Text) -> Column<Text> {
  claim succeeds and result.size() == column.size()
  claim succeeds and every row in 0..column.size() {
    if column.value(row) is some(value)
        and column.rows_with(value) < min_count
        and not column.book().is_off_scale(value) {
      result.value(row) == into
    } else {
      result.value(row) == column.value(row)
    }
  }

  // An answer that ranked below another never comes to rank above it.
  claim if succeeds and result.book().order == :ordered { not reverses_any(column, result) }

  lumping = column.tally().lump_rare(min_count, into)
  proof reverses_no_values(lumping)
  after = lumping.apply(column)
  proof same_books_rank_alike(column.book(), lumping.source)
  proof same_books_rank_alike(after.book(), lumping.target)
  after
}

proof fn same_books_rank_alike(book: Book<Text>, other: Book<Text>) {
  require book == other

  claim every a: Text {
    every b: Text { book.ranks_below(a, b) == other.ranks_below(a, b) }
  }
}

proof fn reverses_no_values(lumping: Recoding<Text>) {
  require lumping.is_regrouping()

  claim every a: Text {
    every b: Text {
      if lumping.target.order == :ordered and lumping.source.ranks_below(a, b) {
        not lumping.target.ranks_below(lumping.becomes(b), lumping.becomes(a))
      }
    }
  }
}

// Whatever is added to a trimmed book, it never ranks two of the old book's values the other way
// round, and never moves one of them on or off the scale. `grown` stands for any book that
// adding, pushing and encoding could make of it.
pub proof fn trimmed_and_grown(tally: Tally<Text>, grown: Book<Text>) {
  claim if grown.grew_from(tally.trim().target) { not contradicts(grown, tally.book()) }
  claim if grown.grew_from(tally.trim().target) { agree_on_off_scale(grown, tally.book()) }
}

// The same goes for each kind of lumping.
pub proof fn rare_lumped_and_grown(
  tally: Tally<Text>,
  min_count: Int,
  into: Text,
  grown: Book<Text>,
) {
  claim if grown.grew_from(tally.lump_rare(min_count, into).target) {
    not contradicts(grown, tally.book()) and agree_on_off_scale(grown, tally.book())
  }

  if tally.lump_rare(min_count, into) returns lumping { regrouped_and_grown(lumping, into, grown) }
}

pub proof fn lumped_and_grown(book: Book<Text>, values: [Text], into: Text, grown: Book<Text>) {
  claim if book.lump(values, into) returns lumping and grown.grew_from(lumping.target) {
    not contradicts(grown, book) and agree_on_off_scale(grown, book)
  }

  if book.lump(values, into) returns lumping { regrouped_and_grown(lumping, into, grown) }
}

// And for renaming.
pub proof fn renamed_and_grown(book: Book<Text>, pairs: [(Text, Text)], grown: Book<Text>) {
  claim if book.rename(pairs) returns renaming and grown.grew_from(renaming.target) {
    not contradicts(grown, book) and agree_on_off_scale(grown, book)
  }
}

// Nor does a value move on or off the scale in a union.
pub proof fn united_and_grown(books: [Book<Text>], grown: Book<Text>) {
  claim if Book.unite(books) returns union and grown.grew_from(union.book) {
    every book in books { agree_on_off_scale(grown, book) }
  }
}

// A value that's in both books recodes to itself, so it's still in its place among the others.
proof fn regrouped_and_grown(lumping: Recoding<Text>, into: Text, grown: Book<Text>) {
  require lumping.is_regrouping()
  require lumps_only_into(lumping, into)

  claim if grown.grew_from(lumping.target) { not contradicts(grown, lumping.source) }
  claim if grown.grew_from(lumping.target) { agree_on_off_scale(grown, lumping.source) }
}

// Lumping only costs a book its order if the lump is on-scale, and some other on-scale value lies
// between two on-scale ones that are merged. `lump` and `lump_rare` both claim what the first two
// lines require.
pub proof fn neighbors_keep_order(lumping: Recoding<Text>, into: Text) {
  require lumping.is_regrouping() and lumping.numbers_in_turn()
  require lumps_only_into(lumping, into)
  require lumping.source.order == :ordered

  claim (lumping.target.order == :ordered) == merges_only_neighbors(lumping)

  if merges_only_neighbors(lumping) {
    prove every high in 0..lumping.table.size {
      every low in 0..high { not changes_places(lumping, low, high) }
    } by {
      no_change_of_places(lumping, low, high)
    }
  }
}

spec fn changes_places(lumping: Recoding<Text>, low: Int, high: Int) -> Bool {
  lumping.stays_on_scale(low)
    and lumping.stays_on_scale(high)
    and lumping.table[low] is some(a)
    and lumping.table[high] is some(b)
    and a > b
}

// If the higher value had the lower new number, it would be merged with one below both.
proof fn no_change_of_places(lumping: Recoding<Text>, low: Int, high: Int) {
  require lumping.numbers_in_turn()
    and merges_only_neighbors(lumping)
    and 0 <= low < high < lumping.table.size

  claim not changes_places(lumping, low, high)
}

// If a book can be renamed, so can any of its columns. Each row keeps its number, and only the
// listed answers change, each to its own new name.
pub fn renamed(column: Column<Text>, pairs: [(Text, Text)]) -> Column<Text>? {
  claim succeeds and (result is not none) == (column.book().rename(pairs) returns _)
  claim if succeeds and result is some(after) { after.numbers() == column.numbers() }
  claim if succeeds and result is some(after) {
    after.size() == column.size() and every row in 0..column.size() {
      (every pair in pairs {
        if column.value(row) == some(pair.0) { after.value(row) == some(pair.1) }
      })
        and (after.value(row) == column.value(row)
          or any pair in pairs { column.value(row) == some(pair.0) })
    }
  }

  renaming = column.book().rename(pairs) catch _ { return none }
  renaming.apply(column)
}

// The sequence of the pairs never changes the new book, or whether renaming succeeds.
pub proof fn pairs_in_any_sequence(
  book: Book<Text>,
  pairs: [(Text, Text)],
  shuffled: [(Text, Text)],
) {
  require is_permutation(pairs, shuffled)

  claim (book.rename(pairs) succeeds) == (book.rename(shuffled) succeeds)
  claim if book.rename(pairs) returns first and book.rename(shuffled) returns second {
    first.target == second.target
  }

  if pairs.all_distinct(pair => pair.0) {
    // With no value in two pairs, it doesn't matter which pair is found first.
    same_pairs_same_names(pairs, shuffled)
    same_names_same_faults(book, pairs, shuffled)
    if book.rename(pairs) returns first and book.rename(shuffled) returns second {
      same_names_same_book(first, second)
    }
  }
}

proof fn same_pairs_same_names(pairs: [(Text, Text)], shuffled: [(Text, Text)]) {
  require is_permutation(pairs, shuffled) and pairs.all_distinct(pair => pair.0)

  claim every value: Text { new_name(value, pairs) == new_name(value, shuffled) }
}

proof fn same_names_same_faults(book: Book<Text>, pairs: [(Text, Text)], others: [(Text, Text)]) {
  require every value: Text { new_name(value, pairs) == new_name(value, others) }

  claim book.merges_any(pairs) == book.merges_any(others)
  claim book.switches_any(pairs) == book.switches_any(others)
  claim book.reverses_any(pairs) == book.reverses_any(others)
}

proof fn same_names_same_book(first: Recoding<Text>, second: Recoding<Text>) {
  require first.source == second.source
    and every value: Text { first.becomes(value) == second.becomes(value) }
  require first.keeps_codes() and first.closes_as_needed()
  require second.keeps_codes() and second.closes_as_needed()

  claim first.target == second.target

  prove first.target.values() == second.target.values()
  prove first.target.has_same_off_scale(second.target)

  same_books(first.target, second.target)
}

// Once two columns' books are united, the columns can always be joined, and no answer changes.
pub fn joined(first: Column<Text>, second: Column<Text>) -> Column<Text>? {
  claim succeeds
  claim if succeeds and result is some(both) { both.values() == first.values() + second.values() }
  claim if first.book().order == :unordered
      and second.book().order == :unordered
      and agree_on_off_scale(first.book(), second.book()) {
    succeeds and result is not none
  }

  union = Book.unite([first.book(), second.book()]) catch _ { return none }
  var both = union.recodings[0].apply(first)
  both.append(union.recodings[1].apply(second))
  both
}

// If an ordered union reports no guess, its order is the only one that its books allow.
pub proof fn no_guess_means_one_order(books: [Book<Text>], other: Book<Text>) {
  claim if Book.unite(books) returns union
      and union.book.order == :ordered
      and union.guesses.is_empty() {
    allow(books, other) == have_same_scale(other, union.book)
  }

  if Book.unite(books) returns union
      and union.book.order == :ordered
      and union.guesses.is_empty()
      and allow(books, other) {
    allowed_books_keep_neighbors(books, union.book, union.guesses, other)
    same_neighbors_same_scale(union.book, other)
  }
}

proof fn same_neighbors_same_scale(book: Book<Text>, other: Book<Text>) {
  require keeps_neighbors(other, book) and other.has_same_off_scale(book)
  require every value: Text { book.has(value) == other.has(value) }

  claim have_same_scale(other, book)

  // The neighbors form one chain, which ranks every two values on the scale.
  prove every low in 0..book.size() { ranks_below_the_rest(book, other, low) } by {
    neighbors_chain(book, other, low)
  }

  prove other.respects(book)
}

// With no guess, some book has each two neighbors on the scale.
proof fn allowed_books_keep_neighbors(
  books: [Book<Text>],
  book: Book<Text>,
  guesses: [Guess<Text>],
  other: Book<Text>,
) {
  require allow(books, book) and allow(books, other) and book.lists_off_scale_last(books)
  require book.has_guesses(guesses, books) and guesses.is_empty()

  claim keeps_neighbors(other, book)

  prove every at in 1..book.size() {
    if book.is_on_scale(book.values()[at]) {
      any given in books { given.ranks_below(book.values()[at - 1], book.values()[at]) }
    }
  }
}

// Going from neighbor to neighbor, `other` has the value at `low` below the rest of the book's
// scale.
proof fn neighbors_chain(book: Book<Text>, other: Book<Text>, low: Int) {
  require 0 <= low < book.size() and keeps_neighbors(other, book)
  decreases book.size() - low

  claim ranks_below_the_rest(book, other, low)

  if low + 1 < book.size() { neighbors_chain(book, other, low + 1) }
}

spec fn ranks_below_the_rest(book: Book<Text>, other: Book<Text>, low: Int) -> Bool {
  0 <= low and every high in low + 1..book.size() {
    if book.is_on_scale(book.values()[high]) {
      other.ranks_below(book.values()[low], book.values()[high])
    }
  }
}

// If it does report one, swapping that pair gives a second order that they allow.
pub fn with_guess_swapped(books: [Book<Text>], at: Int) -> Book<Text>? {
  claim succeeds
  claim if succeeds and Book.unite(books) returns union and union.guesses.get(at) is some(guess) {
    result is some(swapped)
      and allow(books, swapped)
      and union.book.ranks_below(guess.lower, guess.higher)
      and swapped.ranks_below(guess.higher, guess.lower)
  }

  union = Book.unite(books) catch _ { return none }
  guess = try union.guesses.get(at)
  var values = copy union.book.values()
  values.swap(try values.find(guess.lower), try values.find(guess.higher))
  prove values.all_distinct(value => value)
  prove every value in union.book.values() { values.has(value) }
  other = Book<Text>.new_with_off_scale(values, :ordered, :closed, union.book.off_scale_values())

  // The two are neighbors, so no other pair changes places.
  prove every a: Text {
    every b: Text {
      if union.book.lists_before(a, b) and not (a == guess.lower and b == guess.higher) {
        other.lists_before(a, b)
      }
    }
  }

  prove every value: Text { other.has(value) == union.book.has(value) }
  prove other.has_same_off_scale(union.book)
  prove other.lists_before(guess.higher, guess.lower)
  prove every book in books { other.respects(book) }
  other
}

// Two books only count as the same if each number means the same value in both.
pub proof fn same_books(a: Book<Text>, b: Book<Text>) {
  claim (a == b)
    == (a.values() == b.values()
      and a.order == b.order
      and a.growth == b.growth
      and a.has_same_off_scale(b))

  off_scale_is_stored_one_way(a, b)
}

// However a column was made, its rows are no wider than its book needs.
pub proof fn rows_are_small(column: Column<Text>) {
  claim if column.book().size() <= 255 { column.row_size() == 1 }
  claim if column.book().size() <= 65_535 { column.row_size() <= 2 }
}

// Whether `whole` lists just the books' values, with the same ones off-scale, in an order that
// suits them all.
pub spec fn allow(books: [Book<Text>], whole: Book<Text>) -> Bool {
  whole.has_just_values_of(books)
    and whole.keeps_off_scale_of(books)
    and every book in books { whole.respects(book) }
}

// Whether two books list the same values alike, apart from where they put the off-scale ones.
pub spec fn have_same_scale(a: Book<Text>, b: Book<Text>) -> Bool {
  (every value: Text { a.has(value) == b.has(value) })
    and a.has_same_off_scale(b)
    and a.respects(b)
    and b.respects(a)
}

// Whether the book's scale has no gaps, and `other` has each two neighbors on it the same way
// round.
spec fn keeps_neighbors(other: Book<Text>, book: Book<Text>) -> Bool {
  every at in 1..book.size() {
    if book.is_on_scale(book.values()[at]) {
      book.is_on_scale(book.values()[at - 1])
        and other.ranks_below(book.values()[at - 1], book.values()[at])
    }
  }
}

// Whether each value that both books have is off-scale in both or in neither.
pub spec fn agree_on_off_scale(a: Book<Text>, b: Book<Text>) -> Bool {
  every value: Text {
    if a.has(value) and b.has(value) { a.is_off_scale(value) == b.is_off_scale(value) }
  }
}

// Whether `later` ranks some two values the other way round from `earlier`.
pub spec fn contradicts(later: Book<Text>, earlier: Book<Text>) -> Bool {
  later.order == :ordered and any a: Text {
    any b: Text { earlier.ranks_below(a, b) and later.ranks_below(b, a) }
  }
}

pub spec fn reverses_any(before: Column<Text>, after: Column<Text>) -> Bool {
  any i in 0..before.size() {
    any j in 0..before.size() { ranks_below(before, i, j) and ranks_below(after, j, i) }
  }
}

pub spec fn ranks_below(column: Column<Text>, i: Int, j: Int) -> Bool {
  0 <= i < column.size()
    and 0 <= j < column.size()
    and column.value(i) is some(a)
    and column.value(j) is some(b)
    and column.book().ranks_below(a, b)
}

pub spec fn lumps_only_into(lumping: Recoding<Text>, into: Text) -> Bool {
  every value in lumping.source.values() {
    lumping.becomes(value) == value or lumping.becomes(value) == into
  }
}

pub spec fn merges_only_neighbors(lumping: Recoding<Text>) -> Bool {
  values = lumping.source.values()
  every high in 0..values.size {
    every middle in 0..high {
      every low in 0..middle {
        if lumping.becomes(values[low]) == lumping.becomes(values[high])
            and lumping.target.is_on_scale(lumping.becomes(values[high]))
            and lumping.source.ranks_below(values[low], values[middle])
            and lumping.source.ranks_below(values[middle], values[high]) {
          lumping.becomes(values[middle]) == lumping.becomes(values[high])
        }
      }
    }
  }
}
