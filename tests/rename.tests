import codebook { Book, Column, DifferentBooks, Order, RepeatedValue, ReversedOrder }
import codebook { SharedName, SwitchedSide, UnknownValue }
import ./helpers { book, code }

fn survey() -> Book<Text> { book("Low Refused* Medium High") }

const lower_case: List<(Text, Text)> = [
  ("Low", "low"),
  ("Refused", "refused"),
  ("Medium", "medium"),
  ("High", "high"),
]

fn grades() -> Book<Text> { book("poor fair good", :ordered, :open) }

test "renaming keeps each code, what's off-scale and each row's number" {
  renaming = survey().rename(lower_case)
  expect renaming.target == book("low refused* medium high") and renaming.table == [0, 1, 2, 3]
  expect survey().rename(lower_case.reversed()).target == renaming.target

  var column = Column.encode(survey(), ["High", none, "Refused", "Low"])
  renamed = renaming.apply(column)
  expect renamed.values() == ["high", none, "refused", "low"]
  expect renamed.numbers() == [3, none, 1, 0] and column.numbers() == [3, none, 1, 0]
  expect column.append(renamed) fails DifferentBooks {}
}

test "a renamed book unites with one that has its new names" {
  union = Book.unite([survey().rename(lower_case).target, book("low medium high refused*")])
  expect union.book == book("low medium high refused*") and union.guesses.is_empty()
  expect union.recodings[0].table == [0, 3, 1, 2] and union.recodings[1].table == [0, 1, 2, 3]
}

test "one pair's new name may be another's old value" {
  renaming = grades().rename([("fair", "good"), ("good", "great")])
  expect renaming.target == book("poor good great", :ordered, :closed)
  expect renaming.table == [0, 1, 2]
  expect renaming.apply(Column.encode(grades(), ["poor", "fair", "good"])).values()
    == ["poor", "good", "great"]
  expect Column.encode(renaming.target, ["fair"]) fails UnknownValue { value: "fair" }
}

test "a single code is renamed once, and a value that wasn't listed stays itself" {
  renaming = grades().rename([("fair", "good"), ("good", "great")])
  renamed = renaming.apply_to_code(code(grades(), "fair"))
  expect renamed.value() == "good" and renamed.number() == 1
  expect renaming.becomes("poor") == "poor" and renaming.becomes("great") == "great"
}

test "no pairs, or renaming a value to itself, gives the same open book" {
  for renaming in [grades().rename([]), grades().rename([("fair", "fair")])] {
    expect renaming.target == grades() and renaming.table == [0, 1, 2]
  }
}

test "two values of an unordered book can swap names" {
  pets = book("cat dog fish", :unordered, :open)
  renaming = pets.rename([("cat", "dog"), ("dog", "cat")])
  expect renaming.target == book("dog cat fish", :unordered, :open) and renaming.table == [0, 1, 2]
  expect renaming.apply(Column.encode(pets, ["cat", "cat", "dog", "fish"])).values()
    == ["dog", "dog", "cat", "fish"]
}

test "an unordered book is closed only if it loses an off-scale name" {
  colors = book("red green refused*", :unordered, :open)
  expect colors.rename([("red", "crimson")]).target
    == book("crimson green refused*", :unordered, :open)
  expect colors.rename([("refused", "declined")]).target
    == book("red green declined*", :unordered, :closed)
}

test "an unknown value, a value in two pairs and a name for two values are refused" {
  expect grades().rename([("awful", "bad")]) fails UnknownValue { value: "awful" }
  expect grades().rename([("poor", "bad"), ("poor", "bad")]) fails RepeatedValue { value: "poor" }
  expect grades().rename([("poor", "fair")]) fails SharedName { value: "fair" }
  expect grades().rename([("poor", "bad"), ("fair", "bad")]) fails SharedName { value: "bad" }
}

test "those are checked in that sequence, wherever their pairs are" {
  unknown_last: List<(Text, Text)> = [("poor", "bad"), ("poor", "weak"), ("awful", "bad")]
  expect grades().rename(unknown_last) fails UnknownValue { value: "awful" }

  twice_last: List<(Text, Text)> = [("poor", "bad"), ("fair", "bad"), ("fair", "bad")]
  expect grades().rename(twice_last) fails RepeatedValue { value: "fair" }
}

test "a name for two values is refused before one that would move on or off the scale, or turn around" {
  pairs: List<(Text, Text)> = [("Low", "High"), ("High", "Low"), ("Refused", "Medium")]
  expect survey().rename(pairs) fails SharedName { value: "Medium" }
}

test "two names of an ordered book can't be turned around, even without a swap" {
  swap: List<(Text, Text)> = [("poor", "fair"), ("fair", "poor")]
  expect grades().rename(swap) fails ReversedOrder { lower: "poor", higher: "fair" }

  leap: List<(Text, Text)> = [("poor", "good"), ("good", "great")]
  expect grades().rename(leap) fails ReversedOrder { lower: "fair", higher: "good" }
}

test "a name can't move on or off the scale, in either kind of book" {
  answers = book("yes no refused*", each(Order.all))
  onto_scale: List<(Text, Text)> = [("no", "refused"), ("refused", "skipped")]
  expect answers.rename(onto_scale) fails SwitchedSide { value: "refused" }

  off_scale: List<(Text, Text)> = [("no", "nope"), ("refused", "no")]
  expect answers.rename(off_scale) fails SwitchedSide { value: "no" }
}

test "off-scale names have no rank, so they can swap past the scale's" {
  answers = book("refused* low high unsure*", :ordered, :open)
  expect answers.rename([("refused", "unsure"), ("unsure", "refused")]).target
    == book("unsure* low high refused*", :ordered, :open)
}

test "a scale that was labeled backward can be mended in two renamings" {
  halfway = book("high low").rename([("high", "first"), ("low", "second")]).target
  expect halfway.rename([("first", "low"), ("second", "high")]).target == book("low high")
}

test "two renamings can move a name on or off the scale, and no row's number changes" {
  column = Column.encode(book("yes no refused*", :ordered, :open), ["no", none, "refused", "yes"])
  halfway = column.book().rename([("no", "a"), ("refused", "b")]).apply(column)
  renamed = halfway.book().rename([("a", "refused"), ("b", "no")]).apply(halfway)
  expect renamed.book() == book("yes refused no*")
  expect renamed.values() == ["refused", none, "no", "yes"]
  expect renamed.numbers() == [1, none, 2, 0]
}

test "the old book and the new one match a reused name by its spelling" {
  before = book("poor fair good")
  after = before.rename([("fair", "good"), ("good", "great")]).target
  union = Book.unite([before, after])
  expect union.book == book("poor fair good great") and union.guesses.is_empty()
  expect union.recodings[0].table == [0, 1, 2] and union.recodings[1].table == [0, 2, 3]
  expect before.recoding_to(after).table == [0, none, 1]
}
