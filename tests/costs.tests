// Holds large jobs to a limit on their work. A test counts CPU time in steps, so the result doesn't
// depend on the machine.
import codebook { Book, Column, Guess, MixedScale, Order }
import tasks

// Enough that quadratic work is far over the limit, and linear work far under it.
const count = 50_000

// This is a server's default limit for a request. An isolated task copies a Frozen value to change
// it, as a request and JavaScript do, so it also stands in for those.
const as_in_a_request = tasks.Limits { cpu: :total(250ms) }

fn numbers(from: Int, to: Int) -> List<Int> { List.filled_by(to - from, at => from + at) }

// Each of the book's values is in one row.
fn column_of(from: Int, to: Int, order: Order = :ordered) -> Column<Int> {
  book = Book<Int>.new(numbers(from, to), order, :open)
  Column.from_numbers(book, List.filled_by(to - from, number => some(number)))
}

test "a request can load a large book" {
  values = numbers(0, count)
  book = tasks.isolated(as_in_a_request, f: () => Book<Int>.new(values, :ordered, :closed))
  expect book.values() == values
}

test "a request can encode many new values" {
  whole = column_of(0, count)
  book = column_of(0, each(0, count / 2)).book()
  column = tasks.isolated(as_in_a_request, f: () => Column.encode(book, whole.values()))
  expect column.book() == whole.book() and column.numbers() == whole.numbers()
}

test "a request can unite large books" {
  order = each(Order.all)
  books = [column_of(0, count / 2, order).book(), column_of(count / 4, count, order).book()]
  union = tasks.isolated(as_in_a_request, f: () => Book.unite(books))
  expect union.book.values() == numbers(0, count)
}

type Tidying = trim | lump_rare | lump | move

test "a request can tidy a large book, and recode its column" {
  column = column_of(0, count)
  tidying = each(Tidying.all)
  recoded = tasks.isolated(as_in_a_request, f: () => {
    recoding = match tidying {
      :trim => column.tally().trim()
      :lump_rare => column.tally().lump_rare(1, -1)
      :lump => column.book().lump([0], 0)
      :move => column.book().recoding_to(column.book())
    }

    recoding.apply(column)
  })

  expect recoded.values() == column.values()
}

// Books aren't compared here, since only a native build skips reading two that are shared.
// test/large.stet covers that.
test "a request can use the values that a large open book already has, one at a time" {
  column = column_of(0, count)
  pushed = tasks.isolated(as_in_a_request, f: () => {
    var book = column.book(), rows = Column.new(column.book())
    for row in 0..count {
      code = column.code(row) else panic("no row is missing")
      book.add(code.value())
      rows.push(Column.encode(book, [code.value()]).value(0))
    }

    rows
  })

  expect pushed.book() == column.book() and pushed.values() == column.values()
}

test "a request can unite many books that share their top value" {
  books = List.filled_by(count, at => Book<Int>.new([at, count], :ordered, :closed))
  union = tasks.isolated(as_in_a_request, f: () => Book.unite(books))
  expect union.book.values() == numbers(0, count + 1)
  expect union.guesses.size == count - 1
}

test "a request can find a guess between two values that many books have" {
  books = List.filled_by(count, at => Book<Int>.new([at % 2], :ordered, :closed))
  union = tasks.isolated(as_in_a_request, f: () => Book.unite(books))
  expect union.guesses == [Guess { lower: 0, higher: 1 }]
}

// How many of the books have the same value at one level of their scales.
type Sharing = all_of_them | some_of_them | just_one

fn Sharing.value_for(self, book: Int) -> Int {
  match self {
    :all_of_them => 0
    :some_of_them => book / 100
    :just_one => book
  }
}

test "the work of a union is in proportion to its books, however they overlap" {
  levels = [each(Sharing.all), each(Sharing.all), each(Sharing.all)]
  var scales = List.filled_by(
    count / 10,
    book => List.filled_by(levels.size, level => level * count + levels[level].value_for(book)),
  )

  // With the top values first, every value has to wait for those below it.
  if each(false, true) { scales.insert(0, scales.map(scale => scale[2]).reversed()) }
  for edit scale in scales { scale.dedup() }

  books = scales.map(scale => Book<Int>.new(scale, :ordered, :closed))
  union = tasks.isolated(tasks.Limits { cpu: :total(25ms) }, f: () => Book.unite(books))
  for scale in scales {
    expect scale
      .map(value => union.book.code_of(value)?.number() else panic("it's lost"))
      .is_sorted()
  }
}

test "a row takes one byte in a book of 255 values, and two in a book of 65,535" {
  (size, bytes) = each((255, 1), (65_535, 2))
  book = column_of(0, size).book()
  rows = 1 << 20
  last = tasks.isolated(tasks.Limits { memory: rows * bytes * 7 / 4 }, f: () => {
    var column = Column.new(book)
    for _ in 0..rows { column.push(size - 1) }
    copy column.value(rows - 1)
  })

  expect last == size - 1
}

// Each odd value is off-scale, and each value is in one row.
fn half_off_scale(from: Int, to: Int, order: Order = :ordered) -> Column<Int> {
  values = numbers(from, to)
  book = Book<Int>.new_with_off_scale(values, order, :open, values.filter(value => value % 2 == 1))
  Column.from_numbers(book, List.filled_by(to - from, number => some(number)))
}

test "a request can load, grow, list and rank a large book that's half off-scale" {
  (off_scale, ranked) = tasks.isolated(as_in_a_request, f: () => {
    column = Column.encode(
      half_off_scale(0, count).book(),
      numbers(0, count + count / 2).map(value => some(value)),
    )
    (column.book().off_scale_values(), column.compare(column).count(answer => answer is not none))
  })

  expect off_scale.size == count / 2 and ranked == count
}

test "a request can unite large books that are half off-scale" {
  order = each(Order.all)
  books = [
    half_off_scale(0, count / 2, order).book(),
    half_off_scale(count / 4, count, order).book(),
  ]
  union = tasks.isolated(as_in_a_request, f: () => Book.unite(books))
  expect union.book.size() == count and union.book.off_scale_values().size == count / 2
}

test "a request can unite many books that each have an off-scale value, or find the one that disagrees" {
  var books = List.filled_by(count / 2, at => half_off_scale(2 * at, 2 * at + 2).book())
  union = tasks.isolated(as_in_a_request, f: () => Book.unite(books))
  expect union.book.size() == count and union.guesses.size == count / 2 - 1

  books.push(column_of(count - 1, count).book())
  expect tasks.isolated(as_in_a_request, f: () => Book.unite(books)) fails MixedScale {
    value: count - 1,
    off_scale_in: count / 2 - 1,
    on_scale_in: count / 2,
  }
}

test "a request can tidy a large book that's half off-scale" {
  column = half_off_scale(0, count)
  (tidying, size) = each(
    (Tidying.trim, count),
    (Tidying.lump_rare, count / 2 + 1),
    (Tidying.lump, count / 2 + 1),
    (Tidying.move, count),
  )
  recoded = tasks.isolated(as_in_a_request, f: () => {
    recoding = match tidying {
      :trim => column.tally().trim()
      :lump_rare => column.tally().lump_rare(2, -1)
      :lump => column.book().lump(numbers(count / 2, count), -1)
      :move => column.book().recoding_to(column.book())
    }

    recoding.apply(column)
  })

  expect recoded.book().size() == size
}

test "a request can rename every value of a large book, and recode its column" {
  column = if each(false, true) { half_off_scale(0, count) } else { column_of(0, count) }

  // With the smaller shift, nearly every new name is another pair's old value.
  shift = each(2, count)
  pairs = numbers(0, count).map(value => (value, value + shift))
  renamed = tasks.isolated(as_in_a_request, f: () => column.book().rename(pairs).apply(column))
  expect renamed.book().values() == numbers(shift, count + shift)
  expect renamed.numbers() == column.numbers()
}
