import codebook { Book, Column, UnknownValue }

fn drinks(values: [Text?]) -> Column<Text> {
  Column.encode(Book<Text>.empty(:unordered, :open), values)
}

fn sizes() -> Book<Text> {
  Book<Text>.new(["XS", "S", "M", "L", "XL"], :ordered, :closed)
}

test "rare values are lumped, and common and missing ones are kept" {
  column = drinks(["tea", "mate", none, "tea", "kvass"])
  lumping = column.tally().lump_rare(2, "other")
  expect lumping.target == Book<Text>.new(["tea", "other"], :unordered, :open)
  expect lumping.table == [0, 1, 1]
  expect lumping.becomes("mate") == "other" and lumping.becomes("tea") == "tea"
  expect lumping.apply(column).values() == ["tea", "other", none, "tea", "other"]
}

test "if nothing is rare, the book stays as it is" {
  column = drinks(["tea", "mate"])
  expect column.tally().lump_rare(each(Int.min_value(), 0, 1), "other").target == column.book()
}

test "the lump can be a value that the book already has, whether or not that's rare" {
  column = drinks(["mate", "tea", "other", "tea", "other", "tea"])
  lumped = column.tally().lump_rare(each(2, 3), "other").apply(column)
  expect lumped.book().values() == ["other", "tea"] and lumped.tally().count("other") == 3
}

test "lumping neighbors keeps the order" {
  lumping = sizes().lump(["S", "XS"], "small")
  expect lumping.target == Book<Text>.new(["small", "M", "L", "XL"], :ordered, :closed)
  expect sizes().lump(["XL"], "L").target
    == Book<Text>.new(["XS", "S", "M", "L"], :ordered, :closed)
}

test "lumping values that lie on both sides of another gives up the order" {
  lumping = sizes().lump(["XS", "XL"], "extreme")
  expect lumping.target == Book<Text>.new(["extreme", "S", "M", "L"], :unordered, :closed)
  expect sizes().lump(["XS"], "M").target.order == :unordered
}

test "a value that isn't in the book can't be lumped" {
  expect sizes().lump(["S", "XXS"], "small") fails UnknownValue { value: "XXS" }
}
