// Books with values that are off the scale.
import codebook { Book, Column, DifferentBooks, Order, RepeatedValue, UnknownValue }
import ./starred { book }

test "an off-scale value keeps its place, and has a code like any other" {
  survey = book("low refused* high", each(Order.all), :open)
  expect ["low", "refused", "high"].map(value => survey.code_of(value)?.number()) == [0, 1, 2]
  expect survey.off_scale_values() == ["refused"]
  expect survey.is_off_scale("refused") and not survey.is_off_scale(each("low", "high", "skipped"))
}

test "off-scale values are listed in code order, however they were named" {
  named = Book<Text>.new_with_off_scale(["a", "b", "c"], :ordered, :closed, ["c", "a", "c"])
  expect named.off_scale_values() == ["a", "c"] and named == book("a* b c*")
}

test "a value that the book lacks can't be named as off-scale, even if the book is open" {
  expect Book<Text>.new_with_off_scale(["low", "refused", "high"], :ordered, :open, [
    "skipped",
  ]) fails UnknownValue { value: "skipped" }
  expect Book<Text>.new_with_off_scale(["low", "low"], :ordered, :open, [
    "skipped",
  ]) fails RepeatedValue { value: "low" }
}

test "a value that an open book takes later is on-scale" {
  survey = book("low refused* high", :ordered, :open)
  encoded = Column.encode(survey, ["extreme", "refused", none])
  expect encoded.numbers() == [3, 1, none]

  var added = copy survey, pushed = Column.new(survey)
  for value in ["refused", "extreme"] {
    added.add(value)
    pushed.push(value)
  }

  expect each(encoded.book(), added, pushed.book())
    == book("low refused* high extreme", :ordered, :open)
}

test "books are the same only if the same values are off-scale" {
  expect book("a b*") == book("a b*") and book("a b*") != book(each("a b", "a* b", "a* b*"))
  expect book("a b") == Book<Text>.new(["a", "b"], :ordered, :closed)
}

test "existing data is marked by recoding it, and the target says what's off-scale" {
  unmarked = Column.encode(book("low refused high", :ordered, :open), ["refused", none, "high"])
  var marked = Column.new(book("low refused* high", :ordered, :open))
  expect marked.append(unmarked) fails DifferentBooks {}

  marking = unmarked.book().recoding_to(marked.book())
  expect marking.table == [0, 1, 2]
  marked.append(marking.apply(unmarked))
  expect marked.values() == unmarked.values()
  expect marked.book().recoding_to(unmarked.book()).apply(marked).book() == unmarked.book()
}

test "a column is saved with its list of off-scale values" {
  column = Column.encode(book("unsure* low refused*", :ordered, :open), ["refused", "high", none])
  saved = column.book()
  loaded = Book<Text>.new_with_off_scale(
    saved.values(),
    saved.order,
    saved.growth,
    saved.off_scale_values(),
  )
  expect Column.from_numbers(loaded, column.numbers()).matches(column) == [true, true, none]
}
