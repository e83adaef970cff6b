import codebook { Book, Column, DifferentBooks, DifferentSizes, NoOrder }
import ./helpers { book }

fn rated(values: [Text?]) -> Column<Text> { Column.encode(book("low medium high"), values) }

test "columns are compared row by row, and a missing row has no answer" {
  before = rated(["low", "high", "medium", none, "low", none])
  after = rated(["high", "medium", "medium", "low", none, none])
  expect before.compare(after) == [:lower, :higher, :same, none, none, none]
  expect before.matches(after) == [false, false, true, none, none, none]
}

test "columns of different sizes aren't compared" {
  expect rated(["low"]).matches(rated([])) fails DifferentSizes { left: 1, right: 0 }
  expect rated([]).compare(rated(["low"])) fails DifferentSizes { left: 0, right: 1 }
}

test "unordered columns can be matched but not ranked" {
  column = Column.encode(Book<Int>.empty(:unordered, :open), [4])
  expect column.matches(column) == [true]
  expect column.compare(column) fails NoOrder {}
}

test "one column's rows can follow another's" {
  var column = rated(["high"])
  column.append(rated([none, "low"]))
  expect column.values() == ["high", none, "low"]
}

test "columns whose open book grew in different ways aren't compared or mixed" {
  empty = Book<Text>.empty(:ordered, :open)
  var home = Column.encode(empty, ["milk"])
  work = Column.encode(empty, ["coffee"])
  expect home.numbers() == work.numbers()
  expect home.matches(work) fails DifferentBooks {}
  expect home.compare(work) fails DifferentBooks {}
  expect home.append(work) fails DifferentBooks {}
  expect home.values() == ["milk"]
}
