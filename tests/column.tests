import codebook { Book, Column, UnknownNumber, UnknownValue }
import ./helpers { book, refusal }

test "a column stores codes, and gives its values back" {
  column = Column.encode(book("low medium high"), ["high", none, "low"])
  expect column.size() == 3 and column.book() == book("low medium high")
  expect column.numbers() == [2, none, 0] and column.values() == ["high", none, "low"]
  expect column.value(0) == "high" and column.value(1) is none
  expect column.code(2)?.value() == "low" and column.code(1) is none
}

test "a value that a closed book lacks is refused, and doesn't become a missing row" {
  expect Column.encode(book("low medium high"), ["low", "huge"]) fails UnknownValue {
    value: "huge",
  }

  var column = Column.encode(book("low medium high"), ["low"])
  expect column.push("huge") fails UnknownValue { value: "huge" }
  expect column.values() == ["low"] and column.book() == book("low medium high")
}

test "an open book grows for each column by itself" {
  drinks = book("tea", :unordered, :open)
  home = Column.encode(drinks, ["milk", "tea", "milk"])
  work = Column.encode(drinks, ["coffee"])
  expect home.book().values() == ["tea", "milk"] and home.numbers() == [1, 0, 1]
  expect work.book().values() == ["tea", "coffee"] and drinks.values() == ["tea"]
}

test "a stored number has to be in the book" {
  expect Column.from_numbers(book("low medium high"), [1, none]).values() == ["medium", none]

  number = each(-1, 3, 256, Int.min_value(), Int.max_value())
  expect Column.from_numbers(book("low medium high"), [0, number]) fails UnknownNumber {
    row: 1,
    number,
  }
}

test "a column comes back from its book's values and its numbers" (values: List<u8?>) {
  column = Column.encode(Book<u8>.empty(:unordered, :open), values)
  loaded = Book<u8>.new(column.book().values(), :unordered, :open)
  expect Column.from_numbers(loaded, column.numbers()).values() == values
}

test "a value that is itself none isn't a missing row" {
  nothing: Int? = none
  column = Column.encode(Book<Int?>.empty(:unordered, :open), [some(nothing), none])
  expect column.numbers() == [0, none]
}

test "stored numbers load with any book that's large enough, since they don't identify their own" {
  numbers = Column.encode(book("low medium high"), ["low", none]).numbers()
  expect numbers == [0, none]

  other = book("high low")
  expect Column.from_numbers(other, numbers).values() == ["high", none]
  expect refusal(() => Column.from_numbers(other, [0, none, 2]))
    == "row 2 has the code 2, which isn't in the code book"
}
