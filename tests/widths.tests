// Takes columns across the sizes of book where a row grows from one byte to two, and from two to
// four. A number that wrapped there would read as a missing row or as one of the lowest, so those
// are always beside it.
import codebook { Book, Column, Growth, UnknownNumber }

const sizes: List<Int> = [255, 256, 257, 65_535, 65_536, 65_537]

// Each value of this book is its own code number.
fn counting(size: Int, growth: Growth = :closed) -> Book<Int> {
  Book<Int>.new(List.filled_by(size, number => number), :ordered, growth)
}

fn rows_up_to(top: Int) -> List<Int?> { [none, 0, 254, none, top - 1, top, none, 1, top] }

test "stored numbers load at every width" {
  size = each(sizes)
  book = counting(size)
  rows = rows_up_to(size - 1)
  column = Column.from_numbers(book, rows)
  expect column.numbers() == rows and column.values() == rows
  expect column.code(5)?.number() == size - 1 and column.code(6) is none
  expect column.tally().count(size - 1) == rows.count(row => row == size - 1)
  expect column.tally().count(0) == 1
  expect Column.from_numbers(book, [size - 1, none]).values() == [size - 1, none]
  expect Column.from_numbers(book, [none, size]) fails UnknownNumber { row: 1, number: size }
}

test "columns of any two widths can be appended and compared" {
  book = counting(65_537)
  for left_size in sizes {
    for right_size in sizes {
      left = rows_up_to(left_size - 1)
      right = rows_up_to(right_size - 1)
      var column = Column.encode(book, left)
      other = Column.encode(book, right)
      expect column.matches(other)
        == List.filled_by(left.size, row => some((try left[row]) == (try right[row])))
      expect (column.compare(other)[5] == :lower) == (left_size < right_size)

      column.append(other)
      expect column.numbers() == left + right and column.values() == left + right
    }
  }
}

test "a column can go from one byte a row to four at once" {
  book = counting(65_536)
  var column = Column.encode(book, [none, 254])
  column.append(Column.encode(book, [65_535, none]))
  expect column.values() == [none, 254, 65_535, none]
}

test "an open book grows through every width, with missing rows all along" {
  rows: List<Int?> = List.filled_by(2 * 65_537, row => if row % 2 == 0 { row / 2 } else { none })
  column = Column.encode(counting(0, :open), rows)
  expect column.numbers() == rows and column.values() == rows
}

test "a column can be recoded to a wide book, and trimmed or lumped back to a narrow one" {
  size = each(sizes)
  rows: List<Int?> = [none, 0, size - 1, none, size - 1]
  narrow = Column.encode(Book<Int>.new([0, size - 1], :ordered, :closed), rows)
  wide = Book.unite([narrow.book(), counting(size)]).recodings[0].apply(narrow)
  expect wide.numbers() == rows and wide.values() == rows

  trimmed = wide.tally().trim().apply(wide)
  expect trimmed.numbers() == [none, 0, 1, none, 1] and trimmed.values() == rows

  lumped = wide.tally().lump_rare(2, -1).apply(wide)
  expect lumped.numbers() == [none, 0, 1, none, 1]
  expect lumped.values() == [none, -1, size - 1, none, size - 1]
}
