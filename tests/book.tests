import codebook { Book, RepeatedValue, UnknownValue }
import ./helpers

test "values are numbered from 0, in the order given" {
  book = Book<Text>.new(["low", "medium", "high"], :ordered, :closed)
  expect book.size() == 3 and book.values() == ["low", "medium", "high"]
  expect book.code_of("high")?.number() == 2 and book.code_of("huge") is none
  expect book.code_at(1)?.value() == "medium"
  expect book.code_at(each(-1, 3, Int.max_value())) is none
}

test "a value can't be listed twice" {
  expect Book<Text>.new(["a", "b", "a"], :unordered, :open) fails RepeatedValue { value: "a" }
}

test "an open book gives a new value the next code, and a copy of it is left alone" {
  before = Book<Text>.new(["tea"], each(:ordered, :unordered), :open)
  var book = copy before
  for drink in ["milk", "tea", "milk"] { book.add(drink) }
  expect book.values() == ["tea", "milk"] and before.values() == ["tea"]
}

test "a closed book takes only the values that it has" {
  var book = Book<Text>.new(["yes", "no"], :unordered, :closed)
  book.add("no")
  expect book.add("maybe") fails UnknownValue { value: "maybe" }
  expect book.values() == ["yes", "no"]
}

test "books are the same if their codes, order, growth and off-scale values are" {
  book = Book<Int>.new([7, 8], :unordered, :open)
  expect book == Book<Int>.new([7, 8], :unordered, :open)
  expect book != Book<Int>.new([8, 7], :unordered, :open)
  expect book != Book<Int>.new([7, 8], :ordered, :open)
  expect book != Book<Int>.new([7, 8], :unordered, :closed)

  expect helpers.book("a b*") == helpers.book("a b*")
  expect helpers.book("a b*") != helpers.book(each("a b", "a* b", "a* b*"))
  expect helpers.book("a b") == Book<Text>.new(["a", "b"], :ordered, :closed)
}

data Place { town: Text, floor: Int? }

test "a value can be a record" {
  places = [Place { town: "Oslo", floor: none }, Place { town: "Oslo", floor: 2 }]
  book = Book<Place>.new(places, :unordered, :closed)
  expect book.code_of(Place { town: "Oslo", floor: 2 })?.number() == 1
}
