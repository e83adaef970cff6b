// Books with values that are off the scale.
import codebook { Book, Column, DifferentBooks, DifferentSizes, NoOrder, OffScaleValue, Order }
import codebook { RepeatedValue, UnknownValue }
import ./helpers { book, code }

test "an off-scale value keeps its place, and has a code like any other" {
  survey = book("low refused* high", each(Order.all), :open)
  expect ["low", "refused", "high"].map(value => survey.code_of(value)?.number()) == [0, 1, 2]
  expect survey.off_scale_values() == ["refused"]
  expect survey.is_off_scale("refused") and not survey.is_off_scale(each("low", "high", "skipped"))
}

test "off-scale values are listed in code order, however they were named" {
  named = Book<Text>.new_with_off_scale(["a", "b", "c"], :ordered, :closed, ["c", "a", "c"])
  expect named.off_scale_values() == ["a", "c"] and named == book("a* b c*")
}

test "a value that the book lacks can't be named as off-scale, even if the book is open" {
  expect Book<Text>.new_with_off_scale(["low", "refused", "high"], :ordered, :open, [
    "skipped",
  ]) fails UnknownValue { value: "skipped" }
  expect Book<Text>.new_with_off_scale(["low", "low"], :ordered, :open, [
    "skipped",
  ]) fails RepeatedValue { value: "low" }
}

test "a value that an open book takes later is on-scale" {
  survey = book("low refused* high", :ordered, :open)
  encoded = Column.encode(survey, ["extreme", "refused", none])
  expect encoded.numbers() == [3, 1, none]

  var added = copy survey, pushed = Column.new(survey)
  for value in ["refused", "extreme"] {
    added.add(value)
    pushed.push(value)
  }

  expect each(encoded.book(), added, pushed.book())
    == book("low refused* high extreme", :ordered, :open)
}

test "recoding takes existing data off the scale, and the target says what's off-scale" {
  before = Column.encode(book("low refused high", :ordered, :open), ["refused", none, "high"])
  var after = Column.new(book("low refused* high", :ordered, :open))
  expect after.append(before) fails DifferentBooks {}

  recoding = before.book().recoding_to(after.book())
  expect recoding.table == [0, 1, 2]
  after.append(recoding.apply(before))
  expect after.values() == before.values()
  expect after.book().recoding_to(before.book()).apply(after).book() == before.book()
}

test "a column is saved with its list of off-scale values" {
  column = Column.encode(book("unsure* low refused*", :ordered, :open), ["refused", "high", none])
  saved = column.book()
  loaded = Book<Text>.new_with_off_scale(
    saved.values(),
    saved.order,
    saved.growth,
    saved.off_scale_values(),
  )
  expect Column.from_numbers(loaded, column.numbers()).matches(column) == [true, true, none]
}

test "on-scale values rank by their codes, across an off-scale one" {
  survey = Column.encode(book("low refused* high", :ordered, :open), ["extreme"]).book()
  expect code(survey, "extreme").compare(code(survey, "high")) == :higher
  expect code(survey, "low").compare(code(survey, "high")) == :lower
}

test "an off-scale row is matched and counted, but not ranked" {
  survey = book("low high refused*")
  first = Column.encode(survey, ["low", "refused", "refused", none, "high"])
  second = Column.encode(survey, ["high", "low", "refused", "low", "high"])
  expect first.compare(second) == [:lower, none, none, none, :same]
  expect second.compare(first) == [:higher, none, none, none, :same]
  expect first.matches(second) == [false, false, true, none, true]
  expect first.tally().count("refused") == 2
}

test "ranking an off-scale code fails, naming the left one if both are" {
  survey = book("low high refused* unsure*")
  (left, right) =
    each(("high", "refused"), ("refused", "high"), ("refused", "refused"), ("refused", "unsure"))
  expect code(survey, left).compare(code(survey, right)) fails OffScaleValue { value: "refused" }
  expect code(survey, left).matches(code(survey, right)) == (left == right)
}

test "the other reasons not to rank come first" {
  ordered = book("refused*")
  unordered = book("refused*", :unordered)
  expect code(ordered, "refused").compare(code(unordered, "refused")) fails DifferentBooks {}
  expect code(unordered, "refused").compare(code(unordered, "refused")) fails NoOrder {}

  column = Column.encode(unordered, ["refused"])
  expect column.compare(Column.new(unordered)) fails DifferentSizes { left: 1, right: 0 }
  expect column.compare(column) fails NoOrder {}
}
