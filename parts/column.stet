part of codebook

// Rows of values, some of them missing, stored as the codes of one book. The column has its own
// version of that book, so if it's open, a new value is added for this column alone.
pub type Column<T: Key + Copy + Owned> { book: Book<T>, rows: Packed }
  claim every row in 0..@rows.size() {
    if @rows.get(row) is some(number) { number < @book.size() }
  }

pub data UnknownNumber { row: Int, number: Int }

pub UnknownNumber is Shown {
  fn text(self) -> Text {
    "row {@row} has the code {@number}, which isn't in the code book"
  }
}

pub fn Column.new(book: Book<T>) -> Column<T> {
  claim result.book() == book and result.size() == 0

  Column { book, rows: Packed.new() }
}

pub fn Column.encode(book: Book<T>, values: [T?]) -> Column<T> fails UnknownValue<T> {
  claim succeeds == values.all(value => book.accepts(value))
  claim if fails unknown {
    values.has(some(unknown.value)) and not book.has(unknown.value)
  }

  claim if succeeds { result.holds(values) and result.book().grew_from(book) }
  claim if succeeds { result.numbered_as_needed_from(book.size()) }

  grown = book.grown_for(values)
  var column = Column<T>.new(grown)
  for at, value in values {
    invariant column.holds(values[..at]) and column.book() == grown

    column.push(value)
  }

  column
}

// Adds all the new values to an open book at once, so that it's copied once at most.
fn Book.grown_for(self, values: [T?]) -> Book<T> {
  claim result.grew_from(self) and result.lists_as_needed_from(@size(), values)
  claim if @growth == :open { values.all(value => not result.lacks(value)) }

  if @growth == :closed or not values.any(value => @lacks(value)) { return self }

  var draft = @draft()
  for at, value in values {
    invariant draft.book().lists_as_needed_from(@size(), values[..at])
    invariant values[..at].all(each => not draft.book().lacks(each))

    if value is some(present) { draft.include(present) }
  }

  draft.book()
}

fn Book.lacks(self, value: T?) -> Bool { value is some(present) and not @has(present) }

// Loads stored numbers. Only the caller can know that they were stored with this book.
pub fn Column.from_numbers(book: Book<T>, numbers: [Int?]) -> Column<T> fails UnknownNumber {
  claim succeeds == every number in numbers {
    if number is some(n) { 0 <= n < book.size() }
  }

  claim if succeeds { result.book() == book and result.numbers() == numbers }
  claim if fails unknown {
    0 <= unknown.row < numbers.size
      and numbers[unknown.row] == some(unknown.number)
      and not 0 <= unknown.number < book.size()
  }

  var rows = Packed.new()
  for row, stored in numbers {
    if stored is some(number) and not 0 <= number < book.size() {
      fail UnknownNumber { row, number }
    }

    rows.push(stored)
  }

  Column { book, rows }
}

pub fn Column.book(self) -> Book<T> { @book }

pub fn Column.size(self) -> Size { @rows.size() }

// A row's value, or none if it's missing.
pub fn Column.value(self, row: Int) -> read T? {
  require 0 <= row < @size()

  @book.values()[try @rows.get(row)]
}

// A row's code, or none if its value is missing.
pub fn Column.code(self, row: Int) -> Code<T>? {
  require 0 <= row < @size()
  claim if result is some(code) {
    @value(row) == code.value() and code.book() == @book()
  } else {
    @value(row) is none
  }

  Code { book: @book, number: try @rows.get(row) }
}

pub fn Column.values(self) -> List<T?> {
  claim @holds(result)

  List.filled_by(@size(), row => @value(row))
}

// The bare numbers, for storing along with the book's values.
pub fn Column.numbers(self) -> List<Int?> {
  claim result.size == @size()
  claim every row, number in result {
    if number is some(n) { @value(row) == @book().values()[n] } else { @value(row) is none }
  }

  List.filled_by(@size(), row => @rows.get(row))
}

// Adds a row. If the book is closed and lacks the value, nothing changes.
pub fn Column.push(edit self, value: T?) fails UnknownValue<T> {
  claim succeeds == (old self).book().accepts(value)
  claim if fails unknown { value == some(unknown.value) }
  claim @book().grew_from((old self).book())
  claim @book().size()
    == (old self).book().size()
      + Int(succeeds and value is some(new) and not (old self).book().has(new))
  claim @size() == (old self).size() + Int(succeeds)
  claim every row in 0..(old self).size() { @value(row) == (old self).value(row) }
  claim if succeeds { @value((old self).size()) == value }

  if value is some(present) {
    number = @book.number_of(present) else {
      @book.add(present)
      @book.size() - 1
    }

    @rows.push(number)
  } else {
    @rows.push(none)
  }
}
