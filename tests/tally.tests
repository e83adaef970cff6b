import codebook { Column, DifferentBooks, DroppedValue, Tally }
import ./helpers { book }

fn sized(values: [Text?]) -> Column<Text> { Column.encode(book("S M L XL"), values) }

test "a tally counts the rows of every column that it's given" {
  var tally = sized(["M", none, "M"]).tally()
  tally.add(sized(["XL", "M"]))
  expect ["S", "M", "XL", "tiny"].map(size => tally.count(size)) == [0, 3, 1, 0]
}

test "a tally refuses a column of another book" {
  var tally = Tally<Text>.new(book("M S"))
  expect tally.add(sized(["S"])) fails DifferentBooks {}
  expect tally.count("S") == 0 and tally.count("M") == 0
}

test "trimming drops the unused values, and keeps the order of the rest" {
  column = sized(["XL", none, "M"])
  trimming = column.tally().trim()
  expect trimming.target == book("M XL")
  expect trimming.table == [none, 0, none, 1]
  expect trimming.apply(column).values() == ["XL", none, "M"]
}

test "a column that wasn't counted can't lose a value to a trim" {
  expect sized(["M"]).tally().trim().apply(sized(["S"])) fails DroppedValue { value: "S" }
}

test "trimming a column that has no values leaves an empty book" {
  column = sized([none, none])
  trimmed = column.tally().trim().apply(column)
  expect trimmed.book().size() == 0 and trimmed.values() == [none, none]
}
