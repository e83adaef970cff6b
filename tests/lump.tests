import codebook { Book, Column, UnknownValue }
import ./helpers { as_they_came, book }

fn sizes() -> Book<Text> { book("XS S M L XL") }

test "rare values are lumped, and common and missing ones are kept" {
  column = as_they_came(["tea", "mate", none, "tea", "kvass"])
  lumping = column.tally().lump_rare(2, "other")
  expect lumping.target == book("tea other", :unordered, :open)
  expect lumping.table == [0, 1, 1]
  expect lumping.becomes("mate") == "other" and lumping.becomes("tea") == "tea"
  expect lumping.apply(column).values() == ["tea", "other", none, "tea", "other"]
}

test "if nothing is rare, the book stays as it is" {
  column = as_they_came(["tea", "mate"])
  expect column.tally().lump_rare(each(Int.min_value(), 0, 1), "other").target == column.book()
}

test "the lump can be a value that the book already has, whether or not that's rare" {
  column = as_they_came(["mate", "tea", "other", "tea", "other", "tea"])
  lumped = column.tally().lump_rare(each(2, 3), "other").apply(column)
  expect lumped.book().values() == ["other", "tea"] and lumped.tally().count("other") == 3
}

test "lumping neighbors keeps the order" {
  lumping = sizes().lump(["S", "XS"], "small")
  expect lumping.target == book("small M L XL")
  expect sizes().lump(["XL"], "L").target == book("XS S M L")
}

test "lumping values that lie on both sides of another gives up the order" {
  lumping = sizes().lump(["XS", "XL"], "extreme")
  expect lumping.target == book("extreme S M L", :unordered)
  expect sizes().lump(["XS"], "M").target.order == :unordered
}

test "a value that isn't in the book can't be lumped" {
  expect sizes().lump(["S", "XXS"], "small") fails UnknownValue { value: "XXS" }
}

fn survey() -> Book<Text> { book("low unsure* medium high refused*", :ordered, :open) }

fn answers() -> Column<Text> {
  Column.encode(survey(), ["low", "medium", "high", "high", "unsure"])
}

test "an off-scale value is never lumped for being rare, and doesn't part its neighbors" {
  lumping = answers().tally().lump_rare(2, "not high")
  expect lumping.target
    == Book<Text>.new_with_off_scale(["not high", "unsure", "high", "refused"], :ordered, :closed, [
      "unsure", "refused",
    ])
  expect lumping.table == [0, 1, 0, 2, 3]
}

test "rare values can be lumped into an off-scale one, which stays in its place" {
  lumping = answers().tally().lump_rare(2, "refused")
  expect lumping.target == book("unsure* high refused*") and lumping.table == [2, 0, 2, 1, 2]
}

test "off-scale values can be lumped by choosing them" {
  lumping = survey().lump(["unsure", "refused"], "no answer")
  expect lumping.target
    == Book<Text>.new_with_off_scale(["low", "no answer", "medium", "high"], :ordered, :closed, [
      "no answer",
    ])
  expect lumping.table == [0, 1, 2, 3, 1]
}

test "a value on the scale stays there, in its place, when it takes in an off-scale one" {
  lumping = survey().lump(["unsure"], "high")
  expect lumping.target == book("low medium high refused*") and lumping.table == [0, 2, 1, 2, 3]
}

test "a new lump is off-scale if any of its values is, and takes the first such one's place" {
  lumping = survey().lump(["low", "refused"], "other")
  expect lumping.target == book("unsure* medium high other*") and lumping.table == [3, 0, 1, 2, 3]
}

test "lumping both ends of the scale gives up the order only if the lump is on-scale" {
  ends = survey().lump(["low", "high"], "ends")
  expect ends.target == book("ends unsure* medium refused*", :unordered, :open)
  expect ends.table == [0, 1, 2, 0, 3]

  refused = survey().lump(["low", "high"], "refused")
  expect refused.target == book("unsure* medium refused*") and refused.table == [2, 0, 1, 2, 2]
}

test "lumping an off-scale value away closes even an unordered book" {
  colors = book("red green refused*", :unordered, :open)
  expect colors.lump(["refused"], "red").target == book("red green", :unordered, :closed)
  expect colors.lump(["red"], "refused").target == book("green refused*", :unordered, :open)
}

fn with_other_unused() -> Column<Text> {
  Column.encode(book("low medium high other*"), ["low", "medium", "medium", "high", "high"])
}

test "an off-scale name that was trimmed is new to the book, so a lump puts it on the scale" {
  trimmed = with_other_unused().tally().trim().apply(with_other_unused())
  expect trimmed.tally().lump_rare(2, "other").target == book("other medium high")
}

test "lumping before trimming keeps that name off the scale" {
  lumped = with_other_unused().tally().lump_rare(2, "other").apply(with_other_unused())
  trimmed = lumped.tally().trim().apply(lumped)
  expect trimmed.book() == book("medium high other*") and trimmed.numbers() == [2, 0, 0, 1, 1]
}

fn mixed_survey() -> Book<Text> { book("refused* low unsure* medium high", :ordered, :open) }

test "off-scale values that join an on-scale lump have no say in its place or the order" {
  lumping = mixed_survey().lump(["refused", "unsure", "medium"], "high")
  expect lumping.target == book("low high") and lumping.table == [1, 0, 1, 1, 1]
  expect lumping.apply(Column.encode(mixed_survey(), ["unsure", "low", none, "refused"])).values()
    == ["high", "low", none, "high"]

  around_medium = mixed_survey().lump(["refused", "unsure", "low"], "high")
  expect around_medium.target == book("high medium", :unordered)
  expect around_medium.table == [0, 0, 0, 1, 0]
}

test "a value that's chosen twice is lumped once" {
  lumping = book("low medium high", :ordered, :open).lump(["low", "medium", "low"], "lower")
  expect lumping.target == book("lower high") and lumping.table == [0, 0, 1]
}
