import codebook { Book, Column, MixedOrder, MixedScale, Order, OrderConflict, Ranking }
import ./helpers { as_they_came, book, refusal }

fn united(scales: [Str]) -> Text {
  Book.unite(scales.map(scale => book(scale))).book.values().join(" ")
}

fn guesses(scales: [Str]) -> List<Text> {
  Book.unite(scales.map(scale => book(scale))).guesses.map(guess => "{guess.lower} {guess.higher}")
}

test "two files that number their values differently can be joined" {
  home = Column.encode(book("tea milk", :unordered), ["milk", none, "tea"])
  work = Column.encode(book("coffee milk tea", :unordered), ["tea", "coffee"])
  union = Book.unite([home.book(), work.book()])
  expect union.book == book("tea milk coffee", :unordered)
  expect union.recodings[0].table == [0, 1] and union.recodings[1].table == [2, 1, 0]

  var all = union.recodings[0].apply(home)
  all.append(union.recodings[1].apply(work))
  expect all.values() == ["milk", none, "tea", "tea", "coffee"]
}

test "a union keeps each book's order" {
  expect united(["low high", "none low medium high"]) == "none low medium high"
  expect united(["c d", "b c", "a b"]) == "a b c d"
  expect united(["", "a b", "a b"]) == "a b"
}

test "a union places values as they first appear, each after those that its books rank below it" {
  expect united(["low high", "low medium"]) == "low high medium"
  expect united(["a z", "b z"]) == "a b z" and united(["b z", "a z"]) == "b a z"
}

test "the values below another are taken book by book, even if one of them appeared earlier" {
  expect united(["z", "a b z", "c z"]) == "a b c z"
  expect united(["z", "b", "a z", "b z"]) == "a b z"
}

test "a value's lower ones are placed lowest first, whichever books have the others" {
  expect united(["z", "a y", "b y z"]) == "b a y z" and guesses(["z", "a y", "b y z"]) == ["b a"]
}

test "a value that's been placed stays below those that are brought forward later" {
  expect united(["b", "a z", "b z"]) == "b a z"
}

test "a later book settles what the first two leave open" {
  expect united(["low high", "low medium", "medium high"]) == "low medium high"
}

test "a union reports its guess, until another book settles it" {
  expect guesses(["low high", "low medium"]) == ["high medium"]
  expect guesses(["low high", "low medium", "medium high"]).is_empty()
}

test "a ranking that follows from several books isn't a guess" {
  expect united(["a b", "b c"]) == "a b c"
  expect guesses(["a b", "b c"]).is_empty()
}

test "guesses are listed from lowest to highest" {
  expect united(["a b", "c d", "e"]) == "a b c d e"
  expect guesses(["a b", "c d", "e"]) == ["b c", "d e"]
}

test "ranking two values below a third doesn't settle their own order" {
  expect guesses(["z", "b", "a z", "b z"]) == ["a b"]
}

test "an unordered union has no guesses, and nor has one with fewer than two values" {
  expect Book.unite([book("red", :unordered), book("blue", :unordered)]).guesses.is_empty()
  expect guesses([]).is_empty() and guesses([""]).is_empty() and guesses(["a", "", "a"]).is_empty()
}

test "a later union takes a guess as part of the book's order" {
  guessed = Book.unite([book("low high"), book("low medium")]).book
  expect Book.unite([guessed]).guesses.is_empty()
  expect Book.unite([guessed, book("medium high")]) fails OrderConflict { .. }
}

test "two books that disagree are reported by one pair of values" {
  expect united(["none low fair good", "good great fair"]) fails OrderConflict {
    rankings: [
      Ranking { book: 0, lower: "fair", higher: "good" },
      Ranking { book: 1, lower: "good", higher: "fair" },
    ],
  }
}

test "three books can conflict though no two of them do" {
  expect refusal(() => united(["rock paper", "paper scissors", "scissors rock"]))
    == `the code books' orders conflict: book 0 has "rock" below "paper", and `
      + `book 1 has "paper" below "scissors", and book 2 has "scissors" below "rock"`
}

test "an ordered book isn't united with an unordered one" {
  expect Book.unite([book("a"), book("a", :unordered)]) fails MixedOrder {}
  expect Book.unite([book("a", :unordered), book("a")]) fails MixedOrder {}
}

test "a union is open if any of its books is" {
  expect Book.unite([book("a"), Book<Text>.empty(:ordered, :open)]).book.growth == :open
  expect Book.unite([book("a"), book("b")]).book.growth == :closed
}

test "the union of no books is empty" {
  union = Book<Text>.unite([])
  expect union.book == book("", :unordered) and union.recodings.is_empty()
}

test "an ordered union lists off-scale values after the scale, wherever its books had them" {
  union = Book.unite([book("refused* low high"), book("low medium high unsure* refused*")])
  expect union.book == book("low medium high refused* unsure*") and union.guesses.is_empty()
  expect union.recodings[0].table == [3, 0, 2] and union.recodings[1].table == [0, 1, 2, 4, 3]
}

test "an off-scale value neither settles a guess nor causes one" {
  scales = ["low refused* high", "low medium refused*"]
  expect Book.unite(scales.map(scale => book(scale))).book == book("low high medium refused*")
  expect guesses(scales) == ["high medium"]
  expect guesses(["low refused* high", "unsure*"]).is_empty()
}

test "a value that's added to an open union tops the scale, and a later union moves it there" {
  var grown = copy Book.unite([book("refused* low", :ordered, :open)]).book
  grown.add("high")
  expect grown == book("low refused* high", :ordered, :open)
  expect Book.unite([grown]).book == book("low high refused*", :ordered, :open)
}

test "an unordered union lists off-scale values among the others" {
  expect Book.unite([book("refused* red", :unordered), book("blue unsure*", :unordered)]).book
    == book("refused* red blue unsure*", :unordered)
}

test "a value can't be off-scale in one book and on-scale in another" {
  order = each(Order.all)
  off_scale = book("low high refused*", order)
  on_scale = book("high low refused", order)
  expect Book.unite([off_scale, on_scale]) fails MixedScale {
    value: "refused",
    off_scale_in: 0,
    on_scale_in: 1,
  }

  expect Book.unite([on_scale, book("low", order), off_scale]) fails MixedScale {
    value: "refused",
    off_scale_in: 2,
    on_scale_in: 0,
  }
}

test "mixing ordered and unordered books is refused before anything else" {
  expect Book.unite([
    book("low high refused*"),
    book("high low refused", :unordered),
  ]) fails MixedOrder {}
}

const with_medium: List<Text?> = ["high", "medium", none, "low"]

test "a value that went to the top of an open book is moved by recoding, and not by uniting" {
  column = Column.encode(book("low high", :ordered, :open), with_medium)
  scale = book("low medium high")
  expect refusal(() => Book.unite([column.book(), scale]))
    == `the code books' orders conflict: book 0 has "high" below "medium", and `
      + `book 1 has "medium" below "high"`

  recoding = column.book().recoding_to(scale)
  expect recoding.table == [0, 2, 1] and recoding.apply(column).numbers() == [2, 1, none, 0]
}

test "uniting before a value is added puts it in its place" {
  scale = Book.unite([book("low high", :ordered, :open), book("low medium high")]).book
  expect scale == book("low medium high", :ordered, :open)
  expect Column.encode(scale, with_medium).numbers() == [2, 1, none, 0]
}

test "a file can be loaded in pieces, even if one has only a missing row" {
  pieces = [
    as_they_came(["tea", none, "milk"]),
    as_they_came([none]),
    as_they_came(["coffee", "tea"]),
  ]
  union = Book.unite(pieces.map(piece => piece.book()))
  expect union.book == book("tea milk coffee", :unordered, :open)
  expect union.recodings.map(recoding => recoding.table) == [[0, 1], [], [2, 0]]

  var joined = Column.new(union.book)
  for at, piece in pieces { joined.append(union.recodings[at].apply(piece)) }
  expect joined.numbers() == [0, none, 1, none, 2, 0]
}
