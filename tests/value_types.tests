// The proofs are for Int and Text, so this runs a whole job on each other kind of value that
// README.md names.
import codebook { Book, Column }

fn check_job<T: Key + Copy + Owned>(low: T, medium: T, high: T, unused: T) {
  missing: T? = none
  first = Column.encode(Book<T>.empty(:ordered, :open), [some(low), missing, some(high)])
  second = Column.from_numbers(Book<T>.new([low, unused, medium, high], :ordered, :closed), [2, 3])
  union = Book.unite([first.book(), second.book()])
  var column = union.recodings[0].apply(first)
  column.append(union.recodings[1].apply(second))
  expect column.numbers() == [0, none, 3, 2, 3]

  column = column.tally().trim().apply(column)
  expect column.numbers() == [0, none, 2, 1, 2]
  expect column.values() == [some(low), missing, some(high), some(medium), some(high)]

  renamed = column.book().rename([(high, unused)]).apply(column)
  expect renamed.values() == [some(low), missing, some(unused), some(medium), some(unused)]

  column = column.tally().lump_rare(2, low).apply(column)
  expect column.book() == Book<T>.new([low, high], :ordered, :closed)
  expect column.numbers() == [0, none, 1, 0, 1]
  expect column.values().map(value => value is none) == [false, true, false, false, false]
}

type Price = Decimal(2)
type Reply = no | maybe(Text) | yes
data Place { town: Text, floor: Int? }

test "values can be Decimals" { check_job<Price>(-0.01, 0.00, 0.01, 1.00) }

test "values can be tuples" {
  check_job<(Int, Bool)>((0, true), (0, false), (1, true), (1, false))
}

test "values can be variants" { check_job<Reply>(:no, :maybe(""), :yes, :maybe("later")) }

test "values can be records" {
  check_job(
    Place { town: "Oslo", floor: none },
    Place { town: "Oslo", floor: 0 },
    Place { town: "", floor: none },
    Place { town: "oslo", floor: 0 },
  )
}

test "a value that is itself none never turns into a missing row" {
  check_job<Int?>(none, 0, 1, 2)
  check_job<Int?>(0, none, 1, 2)
  check_job<Int?>(0, 1, none, 2)
  check_job<Int?>(0, 1, 2, none)
}
