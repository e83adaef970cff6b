import codebook { Book, Code, DifferentBooks, NoOrder, Order }

fn code(value: Str, values: [Text], order: Order) -> Code<Text> {
  Book<Text>.new(values, order, :closed).code_of(value) else panic("the test lists the value")
}

test "codes rank by their book's order, and not by their values'" {
  scale: List<Text> = ["low", "medium", "high"]
  low = code("low", scale, :ordered)
  high = code("high", scale, :ordered)
  expect low.compare(high) == :lower and high.compare(low) == :higher and low.compare(low) == :same
  expect low.matches(low) and not low.matches(high)
}

test "codes of an unordered book can be matched but not ranked" {
  tea = code("tea", ["tea", "milk"], :unordered)
  expect tea.matches(tea)
  expect tea.compare(tea) fails NoOrder {}
}

test "codes from different books aren't compared, even if their numbers or values agree" {
  mine = code("yes", ["yes", "no"], :ordered)
  theirs = code(each("yes", "no"), ["no", "yes"], :ordered)
  expect mine.matches(theirs) fails DifferentBooks {}
  expect mine.compare(theirs) fails DifferentBooks {}
}
