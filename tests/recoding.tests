import codebook { Book, Column, DifferentBooks, DroppedValue }

fn scale() -> Book<Text> { Book<Text>.new(["low", "medium", "high"], :ordered, :closed) }

fn as_they_came(values: [Text?]) -> Column<Text> {
  Column.encode(Book<Text>.empty(:unordered, :open), values)
}

test "recoding changes the numbers, and keeps the values and the missing rows" {
  column = as_they_came(["high", none, "low", "high"])
  recoding = column.book().recoding_to(scale())
  expect recoding.table == [2, 0]

  recoded = recoding.apply(column)
  expect recoded.book() == scale() and recoded.numbers() == [2, none, 0, 2]
  expect recoded.values() == column.values()
}

test "a code can be compared with another book's once it's recoded" {
  column = as_they_came(["high"])
  high = column.code(0) else panic("the row has a value")
  low = scale().code_of("low") else panic("the scale has it")
  recoding = column.book().recoding_to(scale())
  expect recoding.apply_to_code(high).compare(low) == :higher
  expect recoding.apply_to_code(low) fails DifferentBooks {}
}

test "a column can't be recoded twice" {
  column = as_they_came(["high", "medium", "low"])
  recoding = column.book().recoding_to(scale())
  expect recoding.apply(recoding.apply(column)) fails DifferentBooks {}
}

test "a value that the target lacks is refused, but only if it's in use" {
  recoding = scale().recoding_to(Book<Text>.new(["high", "low"], :unordered, each(:open, :closed)))
  expect recoding.table == [1, none, 0]
  expect recoding.apply(Column.encode(scale(), ["low", none])).values() == ["low", none]

  column = Column.encode(scale(), ["low", "medium"])
  medium = column.code(1) else panic("the row has a value")
  expect recoding.apply(column) fails DroppedValue { value: "medium" }
  expect recoding.apply_to_code(medium) fails DroppedValue { value: "medium" }
}
