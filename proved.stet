// Laws about whole jobs, which take several calls. They're stated by the rows that a user would
// read before and after, and not by tables. The package's users can't import this file.
//
// They go operation by operation. Their own terms are in terms/laws.stet, and their lemmas in
// proofs/.

// This covers the whole package. In codebook.stet it would bind each user's release too, which
// would then have to prove the same guards without the claims that they rest on, and would fail.
must only panic explicitly

part terms/laws
part proofs/union_laws
part proofs/lump_laws
part proofs/rename_laws

import ./codebook { Book, Column, Guess, Recoding, Tally, off_scale_is_stored_one_way, new_name }

// Books and columns

// Two books only count as the same if each number means the same value in both.
pub proof fn same_books(a: Book<Text>, b: Book<Text>) {
  claim (a == b)
    == (a.values() == b.values()
      and a.order == b.order
      and a.growth == b.growth
      and a.has_same_off_scale(b))

  off_scale_is_stored_one_way(a, b)
}

// Any rows that a book accepts come back from what README.md says to save.
pub fn saved_and_loaded(book: Book<Text>, rows: [Text?]) -> Column<Text> {
  claim succeeds == rows.all(row => book.accepts(row))
  claim if succeeds {
    result.holds(rows) and result.book().has_same_off_scale(book)
  }

  column = Column.encode(book, rows)
  saved = column.book()
  loaded = Book<Text>.new_with_off_scale(
    saved.values(),
    saved.order,
    saved.growth,
    saved.off_scale_values(),
  )
  Column.from_numbers(loaded, column.numbers())
}

// However a column was made, its rows are no wider than its book needs.
pub proof fn rows_are_small(column: Column<Text>) {
  claim if column.book().size() <= 255 { column.row_size() == 1 }
  claim if column.book().size() <= 65_535 { column.row_size() <= 2 }
}

// Uniting

// Once two columns' books are united, the columns can always be joined, and no answer changes.
pub fn joined(first: Column<Text>, second: Column<Text>) -> Column<Text>? {
  claim succeeds
  claim if succeeds and result is some(both) { both.values() == first.values() + second.values() }
  claim if first.book().order == :unordered
      and second.book().order == :unordered
      and agree_on_off_scale(first.book(), second.book()) {
    succeeds and result is not none
  }

  union = Book.unite([first.book(), second.book()]) catch _ { return none }
  var both = union.recodings[0].apply(first)
  both.append(union.recodings[1].apply(second))
  both
}

// If an ordered union reports no guess, its order is the only one that its books allow.
pub proof fn no_guess_means_one_order(books: [Book<Text>], other: Book<Text>) {
  claim if Book.unite(books) returns union
      and union.book.order == :ordered
      and union.guesses.is_empty() {
    allow(books, other) == have_same_scale(other, union.book)
  }

  if Book.unite(books) returns union
      and union.book.order == :ordered
      and union.guesses.is_empty()
      and allow(books, other) {
    allowed_books_keep_neighbors(books, union.book, union.guesses, other)
    same_neighbors_same_scale(union.book, other)
  }
}

// If it does report one, swapping that pair gives a second order that they allow.
pub fn with_guess_swapped(books: [Book<Text>], at: Int) -> Book<Text>? {
  claim succeeds
  claim if succeeds and Book.unite(books) returns union and union.guesses.get(at) is some(guess) {
    result is some(swapped)
      and allow(books, swapped)
      and union.book.ranks_below(guess.lower, guess.higher)
      and swapped.ranks_below(guess.higher, guess.lower)
  }

  union = Book.unite(books) catch _ { return none }
  guess = try union.guesses.get(at)
  var values = copy union.book.values()
  values.swap(try values.find(guess.lower), try values.find(guess.higher))
  prove values.all_distinct(value => value)
  prove every value in union.book.values() { values.has(value) }
  other = Book<Text>.new_with_off_scale(values, :ordered, :closed, union.book.off_scale_values())

  // The two are neighbors, so no other pair changes places.
  prove every a: Text {
    every b: Text {
      if union.book.lists_before(a, b) and not (a == guess.lower and b == guess.higher) {
        other.lists_before(a, b)
      }
    }
  }

  prove every value: Text { other.has(value) == union.book.has(value) }
  prove other.has_same_off_scale(union.book)
  prove other.lists_before(guess.higher, guess.lower)
  prove every book in books { other.respects(book) }
  other
}

// Whatever is added to a united book, none of its books' values moves on or off the scale. `grown`
// stands for any book that adding, pushing and encoding could make of it.
pub proof fn united_and_grown(books: [Book<Text>], grown: Book<Text>) {
  claim if Book.unite(books) returns union and grown.grew_from(union.book) {
    every book in books { agree_on_off_scale(grown, book) }
  }
}

// Trimming

// A column can always be trimmed. It loses no answer, and its book is left with no unused value.
pub fn trimmed(column: Column<Text>) -> Column<Text> {
  claim succeeds and result.values() == column.values()
  claim succeeds and every value in result.book().values() { column.rows_with(value) > 0 }

  column.tally().trim().apply(column)
}

// Whatever is added to a trimmed book, it never ranks two of the old book's values the other way
// round, and never moves one of them on or off the scale.
pub proof fn trimmed_and_grown(tally: Tally<Text>, grown: Book<Text>) {
  claim if grown.grew_from(tally.trim().target) { not contradicts(grown, tally.book()) }
  claim if grown.grew_from(tally.trim().target) { agree_on_off_scale(grown, tally.book()) }
}

// Lumping

// A column can always be lumped, and only its rare, on-scale answers change.
pub fn lumped(column: Column<Text>, min_count: Int, into: Text) -> Column<Text> {
  claim succeeds and result.size() == column.size()
  claim succeeds and every row in 0..column.size() {
    if column.value(row) is some(value)
        and column.rows_with(value) < min_count
        and not column.book().is_off_scale(value) {
      result.value(row) == into
    } else {
      result.value(row) == column.value(row)
    }
  }

  // An answer that ranked below another never comes to rank above it.
  claim if succeeds and result.book().order == :ordered { not reverses_any_rows(column, result) }

  lumping = column.tally().lump_rare(min_count, into)
  proof reverses_no_values(lumping)
  after = lumping.apply(column)
  proof same_books_rank_alike(column.book(), lumping.source)
  proof same_books_rank_alike(after.book(), lumping.target)
  after
}

// Lumping only costs a book its order if the lump is on-scale, and some other on-scale value lies
// between two on-scale ones that are merged. `lump` and `lump_rare` both claim what the first two
// lines require.
pub proof fn neighbors_keep_order(lumping: Recoding<Text>, into: Text) {
  require lumping.is_regrouping() and lumping.numbers_in_turn()
  require lumps_only_into(lumping, into)
  require lumping.source.order == :ordered

  claim (lumping.target.order == :ordered) == merges_only_neighbors(lumping)

  if merges_only_neighbors(lumping) {
    prove every high in 0..lumping.table.size {
      every low in 0..high { not changes_places(lumping, low, high) }
    } by {
      no_change_of_places(lumping, low, high)
    }
  }
}

// Whatever is added to a book whose rare values were lumped, it never contradicts the old one.
pub proof fn rare_lumped_and_grown(
  tally: Tally<Text>,
  min_count: Int,
  into: Text,
  grown: Book<Text>,
) {
  claim if grown.grew_from(tally.lump_rare(min_count, into).target) {
    not contradicts(grown, tally.book()) and agree_on_off_scale(grown, tally.book())
  }

  if tally.lump_rare(min_count, into) returns lumping { regrouped_and_grown(lumping, into, grown) }
}

// Nor does it if the values were chosen.
pub proof fn lumped_and_grown(book: Book<Text>, values: [Text], into: Text, grown: Book<Text>) {
  claim if book.lump(values, into) returns lumping and grown.grew_from(lumping.target) {
    not contradicts(grown, book) and agree_on_off_scale(grown, book)
  }

  if book.lump(values, into) returns lumping { regrouped_and_grown(lumping, into, grown) }
}

// Renaming

// If a book can be renamed, so can any of its columns. Each row keeps its number, and only the
// listed answers change, each to its own new name.
pub fn renamed(column: Column<Text>, pairs: [(Text, Text)]) -> Column<Text>? {
  claim succeeds and (result is not none) == (column.book().rename(pairs) returns _)
  claim if succeeds and result is some(after) { after.numbers() == column.numbers() }
  claim if succeeds and result is some(after) {
    after.size() == column.size() and every row in 0..column.size() {
      (every pair in pairs {
        if column.value(row) == some(pair.0) { after.value(row) == some(pair.1) }
      })
        and (after.value(row) == column.value(row)
          or any pair in pairs { column.value(row) == some(pair.0) })
    }
  }

  renaming = column.book().rename(pairs) catch _ { return none }
  renaming.apply(column)
}

// The sequence of the pairs never changes the new book, or whether renaming succeeds.
pub proof fn pairs_in_any_sequence(
  book: Book<Text>,
  pairs: [(Text, Text)],
  shuffled: [(Text, Text)],
) {
  require is_permutation(pairs, shuffled)

  claim (book.rename(pairs) succeeds) == (book.rename(shuffled) succeeds)
  claim if book.rename(pairs) returns first and book.rename(shuffled) returns second {
    first.target == second.target
  }

  if pairs.all_distinct(pair => pair.0) {
    // With no value in two pairs, it doesn't matter which pair is found first.
    same_pairs_same_names(pairs, shuffled)
    same_names_same_faults(book, pairs, shuffled)
    if book.rename(pairs) returns first and book.rename(shuffled) returns second {
      same_names_same_book(first, second)
    }
  }
}

// Whatever is added to a renamed book, it never contradicts the old one.
pub proof fn renamed_and_grown(book: Book<Text>, pairs: [(Text, Text)], grown: Book<Text>) {
  claim if book.rename(pairs) returns renaming and grown.grew_from(renaming.target) {
    not contradicts(grown, book) and agree_on_off_scale(grown, book)
  }
}
