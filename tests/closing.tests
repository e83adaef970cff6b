// When trimming and lumping close a book.
import codebook { Book, Column, UnknownValue }

fn scale() -> Book<Text> { Book<Text>.new(["low", "medium", "high"], :ordered, :open) }

test "a value that was trimmed from an ordered book is refused" {
  trimming = Column.encode(scale(), ["medium", "high", none, "high"]).tally().trim()
  expect Column.encode(trimming.target, ["low"]) fails UnknownValue { value: "low" }
  expect trimming.target == Book<Text>.new(["medium", "high"], :ordered, :closed)
  expect trimming.table == [none, 0, 1]
}

test "a value that was lumped away from an ordered book is refused" {
  column = Column.encode(scale(), ["low", "medium", "high", none, "high"])
  lumping = column.tally().lump_rare(2, "not high")
  var lumped = lumping.apply(column)
  expect lumped.push("low") fails UnknownValue { value: "low" }
  expect lumped.values() == ["not high", "not high", "high", none, "high"]
  expect lumped.book() == lumping.target
  expect lumping.target == Book<Text>.new(["not high", "high"], :ordered, :closed)
  expect lumping.table == [0, 0, 1]
}
