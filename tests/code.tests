import codebook { DifferentBooks, NoOrder }
import ./helpers { book, code }

test "codes rank by their book's order, and not by their values'" {
  low = code(book("low medium high"), "low")
  high = code(book("low medium high"), "high")
  expect low.compare(high) == :lower and high.compare(low) == :higher and low.compare(low) == :same
  expect low.matches(low) and not low.matches(high)
}

test "codes of an unordered book can be matched but not ranked" {
  tea = code(book("tea milk", :unordered), "tea")
  expect tea.matches(tea)
  expect tea.compare(tea) fails NoOrder {}
}

test "codes from different books aren't compared, even if their numbers or values agree" {
  mine = code(book("yes no"), "yes")
  theirs = code(book("no yes"), each("yes", "no"))
  expect mine.matches(theirs) fails DifferentBooks {}
  expect mine.compare(theirs) fails DifferentBooks {}
}
