import codebook { Column, DifferentBooks, DroppedValue }
import ./helpers { as_they_came, book, code }

test "recoding changes the numbers, and keeps the values and the missing rows" {
  column = as_they_came(["high", none, "low", "high"])
  recoding = column.book().recoding_to(book("low medium high"))
  expect recoding.table == [2, 0]

  recoded = recoding.apply(column)
  expect recoded.book() == book("low medium high") and recoded.numbers() == [2, none, 0, 2]
  expect recoded.values() == column.values()
}

test "a code can be compared with another book's once it's recoded" {
  column = as_they_came(["high"])
  high = column.code(0) else panic("the row has a value")
  low = code(book("low medium high"), "low")
  recoding = column.book().recoding_to(book("low medium high"))
  expect recoding.apply_to_code(high).compare(low) == :higher
  expect recoding.apply_to_code(low) fails DifferentBooks {}
}

test "a column can't be recoded twice" {
  column = as_they_came(["high", "medium", "low"])
  recoding = column.book().recoding_to(book("low medium high"))
  expect recoding.apply(recoding.apply(column)) fails DifferentBooks {}
}

test "a value that the target lacks is refused, but only if it's in use" {
  recoding = book("low medium high").recoding_to(book("high low", :unordered, each(:open, :closed)))
  expect recoding.table == [1, none, 0]
  expect recoding.apply(Column.encode(book("low medium high"), ["low", none])).values()
    == ["low", none]

  column = Column.encode(book("low medium high"), ["low", "medium"])
  medium = column.code(1) else panic("the row has a value")
  expect recoding.apply(column) fails DroppedValue { value: "medium" }
  expect recoding.apply_to_code(medium) fails DroppedValue { value: "medium" }
}
