// When trimming and lumping close a book.
import codebook { Book, Column, UnknownValue }
import ./helpers { book }

fn open_scale() -> Book<Text> { book("low medium high", :ordered, :open) }

test "a value that was trimmed from an ordered book is refused" {
  trimming = Column.encode(open_scale(), ["medium", "high", none, "high"]).tally().trim()
  expect Column.encode(trimming.target, ["low"]) fails UnknownValue { value: "low" }
  expect trimming.target == book("medium high")
  expect trimming.table == [none, 0, 1]
}

test "a value that was lumped away from an ordered book is refused" {
  column = Column.encode(open_scale(), ["low", "medium", "high", none, "high"])
  lumping = column.tally().lump_rare(2, "not high")
  var lumped = lumping.apply(column)
  expect lumped.push("low") fails UnknownValue { value: "low" }
  expect lumped.values() == ["not high", "not high", "high", none, "high"]
  expect lumped.book() == lumping.target
  expect lumping.target == Book<Text>.new(["not high", "high"], :ordered, :closed)
  expect lumping.table == [0, 0, 1]
}

test "uniting with the original book puts a trimmed value back in its place" {
  trimmed = Column.encode(open_scale(), ["medium", "high", none, "high"]).tally().trim().target
  union = Book.unite([trimmed, open_scale()])
  expect union.book == open_scale() and union.guesses.is_empty()
}

test "a book that loses no value stays open" {
  tally = Column.encode(open_scale(), ["low", "medium", "high", none, "high"]).tally()
  for recoding in [tally.trim(), tally.lump_rare(1, "other"), open_scale().lump(["low"], "low")] {
    var grown = copy recoding.target
    expect grown == open_scale()
    grown.add("extreme")
    expect grown.code_of("extreme")?.number() == 3
  }
}

test "lumping one value under a new name closes an ordered book" {
  expect open_scale().lump(["low"], "Low").target == book("Low medium high")
}

test "an ordered book is closed even if it only loses its top value" {
  closed = book("low medium")
  expect Column.encode(open_scale(), ["low", "medium"]).tally().trim().target == closed
  expect open_scale().lump(["high"], "medium").target == closed
}

test "trimming with no rows closes an ordered book, unless it had no values to lose" {
  expect Column.new(open_scale()).tally().trim().target == Book<Text>.empty(:ordered, :closed)

  empty = Book<Text>.empty(:ordered, :open)
  expect Column.new(empty).tally().trim().target == empty
}

test "a book that lumping makes unordered stays open" {
  expect open_scale().lump(["low", "high"], "ends").target == book("ends medium", :unordered, :open)
}

test "an unordered book takes a trimmed value back" {
  colors = book("red green blue", :unordered, :open)
  var trimmed = copy Column.encode(colors, ["blue"]).tally().trim().target
  expect trimmed == book("blue", :unordered, :open)
  trimmed.add("red")
  expect trimmed.code_of("red")?.number() == 1
}

test "a trimmed book keeps its used off-scale values off the scale, and stays open" {
  colors = book("red green refused*", :unordered, :open)
  trimming = Column.encode(colors, ["red", "refused"]).tally().trim()
  expect trimming.target == book("red refused*", :unordered, :open)
  expect trimming.table == [0, none, 1]
}

test "trimming an off-scale value closes even an unordered book" {
  colors = book("red green refused*", :unordered, :open)
  trimmed = Column.encode(colors, ["red", "green"]).tally().trim().target
  expect trimmed == book("red green", :unordered, :closed)
  expect Column.encode(trimmed, ["refused"]) fails UnknownValue { value: "refused" }
}

test "a union reopens a trimmed book, which doesn't remember what it lost" {
  survey = book("low medium high refused*", :ordered, :open)
  trimmed = Column.encode(survey, ["medium", "high"]).tally().trim().target
  expect trimmed == book("medium high")

  var column = Column.new(Book.unite([trimmed, Book<Text>.empty(:ordered, :open)]).book)
  column.push("low")
  column.push("refused")
  expect column.book() == book("medium high low refused", :ordered, :open)
}
