// Runs each operation on large inputs, checks its answer and prints how long it took.
import codebook { Book, Column }

data WrongAnswer { step: Text }

type Stopwatch { since: MonotonicTime }

fn Stopwatch.lap(edit self, step: Str, is_right: Bool) {
  if not is_right { fail WrongAnswer { step } }
  Console.print("{step}: {Clock.monotonic() - @since}")
  @since = Clock.monotonic()
}

fn many_rows(edit watch: Stopwatch) {
  rows = 10_000_000
  scale = Book<Text>.new(["low", "medium", "high", "unused"], :ordered, :closed)
  half: List<Text?> =
    List.filled_by(rows / 2, row => if row % 4 == 3 { none } else { scale.values()[row % 4] })
  var column = Column.encode(scale, half)
  column.append(Column.encode(scale, half))
  watch.lap("encode and join ten million rows", column.size() == rows)

  trimmed = column.tally().trim().apply(column)
  watch.lap("trim them", trimmed.book().size() == 3 and trimmed.tally().count("high") == rows / 4)
  watch.lap("compare them", trimmed.compare(trimmed).count(each => each is none) == rows / 4)
}

fn many_values(edit watch: Stopwatch) {
  count = 1_000_000
  var column = Column.new(Book<Text>.empty(:ordered, :open))
  for row in 0..count { column.push("value {row}") }
  watch.lap("grow a book to a million values", column.book().size() == count)

  top = column.code(count - 1) else panic("the row has a value")
  var below = 0
  for row in 0..count {
    if column.code(row) is some(code) and code.compare(top) == :lower { below += 1 }
  }

  watch.lap("compare its codes one by one", below == count - 1)

  values = column.book().values().flat_map(value => ["below {value}", value].list())
  union = Book.unite([column.book(), Book<Text>.new(values, :ordered, :closed)])
  recoded = union.recodings[0].apply(column)
  watch.lap("unite it", union.book.values() == values and recoded.values() == column.values())

  lumped = column.tally().lump_rare(2, "other").apply(column)
  watch.lap("lump it", lumped.tally().count("other") == count)
}

fn half_off_scale(edit watch: Stopwatch) {
  count = 1_000_000
  values = List.filled_by(count, at => "value {at}")
  off_scale = List.filled_by(count / 2, at => "value {2 * at}")
  book = Book<Text>.new_with_off_scale(values, :ordered, :open, off_scale)
  column = Column.from_numbers(book, List.filled_by(count, number => some(number)))
  watch.lap("make a book of a million values, half off-scale", book.off_scale_values() == off_scale)

  top = column.code(count - 1) else panic("the row has a value")
  var below = 0
  for row in 1..count by 2 {
    if column.code(row) is some(code) and code.compare(top) == :lower { below += 1 }
  }

  unranked = column.compare(column).count(each => each is none)
  watch.lap("compare its codes and its rows", below == count / 2 - 1 and unranked == count / 2)

  union = Book.unite([book, book])
  watch.lap(
    "unite that book",
    union.book.values()[count / 2..] == off_scale and union.guesses.is_empty(),
  )
  watch.lap("trim that book", column.tally().trim().target == book)
  watch.lap("lump that book", column.tally().lump_rare(2, "other").target.size() == count / 2 + 1)

  pairs: List<(Text, Text)> = List.filled_by(count, at => ("value {at}", "value {at + 2}"))
  renamed = book.rename(pairs).apply(column)
  watch.lap(
    "rename all of that book",
    renamed.numbers() == column.numbers() and renamed.book().values()[..count - 2] == values[2..],
  )
}

// Each book's values have to wait for those of all the books after it.
fn many_books(edit watch: Stopwatch) {
  count = 100_000
  var books =
    List.filled_by(count, at => Book<Int>.new([count - at - 1, count - at], :ordered, :closed))
  watch.lap(
    "unite a chain of 100,000 books",
    Book.unite(books).book.values() == List.filled_by(count + 1, at => at),
  )

  books = List.filled_by(count, at => Book<Int>.new([at, count], :ordered, :closed))
  union = Book.unite(books)
  watch.lap(
    "unite 100,000 books that share their top value",
    union.book.values() == List.filled_by(count + 1, at => at) and union.guesses.size == count - 1,
  )
}

fn main() {
  var watch = Stopwatch { since: Clock.monotonic() }
  many_rows(edit watch)
  many_values(edit watch)
  half_off_scale(edit watch)

  // One function can't pass on the failures of both a Book<Text> and a Book<Int>.
  many_books(edit watch) catch e { fail WrongAnswer { step: "{e}" } }
}
