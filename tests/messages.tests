import codebook { DifferentBooks, DifferentSizes, DroppedValue, MixedOrder, NoOrder }
import codebook { MixedScale, OffScaleValue, RepeatedValue, UnknownNumber, UnknownValue }
import codebook { Book, Column, OrderConflict, Ranking, ReversedOrder, SharedName, SwitchedSide }
import ./helpers { book, code, refusal }

test "each refusal says what's wrong" {
  value: Text = "tea"
  expect "{RepeatedValue { value }}" == `"tea" is listed twice`
  expect "{UnknownValue { value }}" == `"tea" isn't in the code book`
  expect "{DroppedValue { value }}" == `"tea" is in use, but has no code in the new code book`
  expect "{UnknownNumber { row: 2, number: 7 }}"
    == "row 2 has the code 7, which isn't in the code book"
  expect "{DifferentSizes { left: 2, right: 7 }}" == "one column has 2 rows, and the other has 7"
  expect "{DifferentBooks {}}"
    == "the codes belong to different code books, and have to be recoded first"
  expect "{NoOrder {}}" == "the code book has no order"
  expect "{OffScaleValue { value }}" == `"tea" is off the scale, so it has no rank`
  expect "{MixedScale { value, off_scale_in: 2, on_scale_in: 0 }}"
    == `"tea" is off-scale in book 2, but on-scale in book 0`
  expect "{MixedOrder {}}" == "an ordered code book can't be united with an unordered one"
  rankings: List<Ranking<Int>> = [
    Ranking { book: 0, lower: 1, higher: 2 },
    Ranking { book: 1, lower: 2, higher: 1 },
  ]
  expect "{OrderConflict { rankings }}"
    == "the code books' orders conflict: book 0 has 1 below 2, and book 1 has 2 below 1"
  expect "{SharedName { value }}" == `renaming would give two values the name "tea"`
  expect "{SwitchedSide { value }}" == `renaming would move "tea" on or off the scale`
  expect "{ReversedOrder { lower: 1, higher: 2 }}"
    == "1 ranks below 2, and renaming would turn them around"
}

test "an answer that's empty, padded or ends in a carriage return can be seen in its message" {
  (answer, message) = each(
    ("", `"" isn't in the code book`),
    ("low ", `"low " isn't in the code book`),
    ("high\r", `"high\x0d" isn't in the code book`),
  )
  expect refusal(() => Column.encode(book("low high"), [answer])) == message
  expect Column.encode(book("low high"), [answer]) fails UnknownValue { value: answer }
}

test "an integer is bare in a message" {
  expect refusal(() => Column.encode(Book<Int>.new([1, 2], :ordered, :closed), [9]))
    == "9 isn't in the code book"
}

test "an off-scale empty text can be seen in its messages" {
  survey = Book<Text>.new_with_off_scale(["low", ""], :ordered, :closed, [""])
  empty = code(survey, "")
  expect refusal(() => empty.compare(empty)) == `"" is off the scale, so it has no rank`
  expect refusal(() => Book.unite([survey, Book<Text>.new(["low", ""], :ordered, :closed)]))
    == `"" is off-scale in book 0, but on-scale in book 1`
  expect refusal(() => survey.rename([("low", ""), ("", "low")]))
    == `renaming would move "low" on or off the scale`
}

test "a dropped value, and two names that would be turned around, are quoted" {
  padded = Column.encode(book("", :ordered, :open), ["low "])
  expect refusal(() => padded.book().recoding_to(book("low high")).apply(padded))
    == `"low " is in use, but has no code in the new code book`
  expect refusal(() => book("low high").rename([("low", "high"), ("high", "low")]))
    == `"low" ranks below "high", and renaming would turn them around`
}

test "a name that two values would end up with isn't said to be listed twice" {
  scale = book("low medium high")
  expect refusal(() => scale.rename([("low", "medium")]))
    == `renaming would give two values the name "medium"`
  expect refusal(() => scale.rename([("low", "bad"), ("medium", "bad")]))
    == `renaming would give two values the name "bad"`
}

test "a value that is listed twice, in a renaming or a new book, is said to be" {
  expect refusal(() => book("low medium high").rename([("low", "medium"), ("low", "medium")]))
    == `"low" is listed twice`
  expect refusal(() => book("low high low")) == `"low" is listed twice`
}
