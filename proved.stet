// Laws about whole jobs, which take several calls. They're stated by the rows that a user would
// read before and after, and not by tables. The package's users can't import this file.

// This covers the whole package. In codebook.stet it would bind each user's release too, which
// would then have to prove the same guards without the claims that they rest on, and would fail.
must only panic explicitly

import ./codebook { Book, Column, Recoding, Tally }

// Any rows that a book accepts come back from what README.md says to save.
pub fn saved_and_loaded(book: Book<Text>, rows: [Text?]) -> Column<Text> {
  claim succeeds == rows.all(row => book.accepts(row))
  claim if succeeds { result.holds(rows) }

  column = Column.encode(book, rows)
  saved = column.book()
  Column.from_numbers(Book<Text>.new(saved.values(), saved.order, saved.growth), column.numbers())
}

// A column can always be trimmed. It loses no answer, and its book is left with no unused value.
pub fn trimmed(column: Column<Text>) -> Column<Text> {
  claim succeeds and result.values() == column.values()
  claim succeeds and every value in result.book().values() { column.rows_with(value) > 0 }

  column.tally().trim().apply(column)
}

// A column can always be lumped, and only its rare answers change.
pub fn lumped(column: Column<Text>, min_count: Int, into: Text) -> Column<Text> {
  claim succeeds and result.size() == column.size()
  claim succeeds and every row in 0..column.size() {
    if column.value(row) is some(value) and column.rows_with(value) < min_count {
      result.value(row) == into
    } else {
      result.value(row) == column.value(row)
    }
  }

  // An answer that ranked below another never comes to rank above it.
  claim if succeeds and result.book().order == :ordered { not reverses_any(column, result) }

  column.tally().lump_rare(min_count, into).apply(column)
}

// Whatever is added to a trimmed book, it never ranks two of the old book's values the other way
// round. `grown` stands for any book that adding, pushing and encoding could make of it.
pub proof fn trimmed_and_grown(tally: Tally<Text>, grown: Book<Text>) {
  claim if grown.grew_from(tally.trim().target) { not contradicts(grown, tally.book()) }
}

// The same goes for each kind of lumping.
pub proof fn rare_lumped_and_grown(
  tally: Tally<Text>,
  min_count: Int,
  into: Text,
  grown: Book<Text>,
) {
  claim if grown.grew_from(tally.lump_rare(min_count, into).target) {
    not contradicts(grown, tally.book())
  }

  if tally.lump_rare(min_count, into) returns lumping { regrouped_and_grown(lumping, into, grown) }
}

pub proof fn lumped_and_grown(book: Book<Text>, values: [Text], into: Text, grown: Book<Text>) {
  claim if book.lump(values, into) returns lumping and grown.grew_from(lumping.target) {
    not contradicts(grown, book)
  }
}

// A value that's in both books wasn't lumped, so it's still in its place among the others.
proof fn regrouped_and_grown(lumping: Recoding<Text>, into: Text, grown: Book<Text>) {
  require lumping.is_regrouping()
  require every value in lumping.source.values() {
    lumping.becomes(value) == value or lumping.becomes(value) == into
  }

  claim if grown.grew_from(lumping.target) { not contradicts(grown, lumping.source) }

  prove every value in lumping.source.values() {
    if lumping.target.has(value) { lumping.becomes(value) == value }
  }
}

// Lumping only costs a book its order if some other value lies between two that are merged.
// `lump` and `lump_rare` both claim what the first line requires.
pub proof fn neighbors_keep_order(lumping: Recoding<Text>) {
  require lumping.is_regrouping() and lumping.numbers_in_turn()
  require lumping.source.order == :ordered

  claim (lumping.target.order == :ordered) == merges_only_neighbors(lumping)
}

// Once two columns' books are united, the columns can always be joined, and no answer changes.
pub fn joined(first: Column<Text>, second: Column<Text>) -> Column<Text>? {
  claim succeeds
  claim if succeeds and result is some(both) { both.values() == first.values() + second.values() }
  claim if first.book().order == :unordered and second.book().order == :unordered {
    succeeds and result is not none
  }

  union = Book.unite([first.book(), second.book()]) catch _ { return none }
  var both = union.recodings[0].apply(first)
  both.append(union.recodings[1].apply(second))
  both
}

// Two books only count as the same if each number means the same value in both.
pub proof fn same_books(a: Book<Text>, b: Book<Text>) {
  claim (a == b) == (a.values() == b.values() and a.order == b.order and a.growth == b.growth)
}

// However a column was made, its rows are no wider than its book needs.
pub proof fn rows_are_small(column: Column<Text>) {
  claim if column.book().size() <= 255 { column.row_size() == 1 }
  claim if column.book().size() <= 65_535 { column.row_size() <= 2 }
}

// Whether `later` ranks some two values the other way round from `earlier`.
pub spec fn contradicts(later: Book<Text>, earlier: Book<Text>) -> Bool {
  later.order == :ordered and any a: Text {
    any b: Text { earlier.lists_before(a, b) and later.lists_before(b, a) }
  }
}

pub spec fn reverses_any(before: Column<Text>, after: Column<Text>) -> Bool {
  any i in 0..before.size() {
    any j in 0..before.size() { ranks_below(before, i, j) and ranks_below(after, j, i) }
  }
}

pub spec fn ranks_below(column: Column<Text>, i: Int, j: Int) -> Bool {
  0 <= i < column.size()
    and 0 <= j < column.size()
    and column.value(i) is some(a)
    and column.value(j) is some(b)
    and column.book().lists_before(a, b)
}

pub spec fn merges_only_neighbors(lumping: Recoding<Text>) -> Bool {
  values = lumping.source.values()
  every high in 0..values.size {
    every middle in 0..high {
      every low in 0..middle {
        if lumping.becomes(values[low]) == lumping.becomes(values[high]) {
          lumping.becomes(values[middle]) == lumping.becomes(values[high])
        }
      }
    }
  }
}
