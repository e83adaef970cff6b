// Checks unions against the plain version, and against a search of every possible order.
import codebook { Book, MixedScale, OrderConflict, Union }
import ./plain { Listed }
import ./small_books { all_on_scale, book_of, off_scale_choices, sequences }

// The union has to be the plain version's, and have the guesses or the conflict that its books
// would give without their off-scale values.
fn check_union(lists: [Listed]) {
  scales = lists.map(list => list.scale())
  scale_books = lists.map(list => book_of(Listed { ..list, values: list.scale(), off_scale: [] }))
  union = Book.unite(lists.map(book_of)) catch e {
    match e {
      MixedScale(mixed) => {
        expect lists[mixed.off_scale_in].off_scale.has(mixed.value)
        expect scales[mixed.on_scale_in].has(mixed.value)
      }
      OrderConflict(conflict) => {
        expect not plain.disagree(lists) and plain.union(lists) is none
        expect Book.unite(scale_books) fails OrderConflict { rankings: conflict.rankings }
        check_circle(conflict, scales)
      }
      else => panic("the books are all ordered or all unordered")
    }

    return
  }

  expected = plain.union(lists) else panic("the orders conflict")
  expect not plain.disagree(lists) and union.book == book_of(expected)
  expect Set.of(union.book.values()) == Set.of(lists.flat_map(list => copy list.values))
  for at, list in lists {
    expect union.recodings[at].table == list.values.map(value => expected.values.find(value))
  }

  expect union.guesses == Book.unite(scale_books).guesses
  if expected.is_ordered { check_guesses(union, expected.scale(), scales) }
}

fn keeps(whole: [Int], part: [Int]) -> Bool { whole.filter(value => part.has(value)) == part }

fn keeps_all(whole: [Int], scales: [List<Int>]) -> Bool { scales.all(scale => keeps(whole, scale)) }

// The rankings have to be true of different books, and lead back to where they began.
fn check_circle(conflict: OrderConflict<Int>, scales: [List<Int>]) {
  rankings = conflict.rankings
  expect Set.of(rankings.map(ranking => ranking.book)).size == rankings.size
  for at, ranking in rankings {
    expect keeps(scales[ranking.book], [ranking.lower, ranking.higher])
    expect ranking.higher == rankings[(at + 1) % rankings.size].lower
  }
}

// The guesses have to be the plain version's, and the order has to suit every book with each of
// them either way round.
fn check_guesses(union: Union<Int>, united: [Int], scales: [List<Int>]) {
  expect union.guesses.map(guess => (guess.lower, guess.higher)) == plain.guesses(united, scales)
  expect keeps_all(united, scales)
  for guess in union.guesses {
    var swapped = copy united
    swapped.swap(
      united.find(guess.lower) else panic("it's lost"),
      united.find(guess.higher) else panic("it's lost"),
    )
    expect keeps_all(swapped, scales)
  }
}

// Besides that, the union has to succeed exactly when one of the possible orders suits every scale,
// and have no guess exactly when just one does.
fn check_by_search(scales: [List<Int>], orders: [List<Int>]) {
  lists = scales.map(scale => all_on_scale(scale, true))
  check_union(lists)

  suitable = orders.filter(order => keeps_all(order, scales))
  union = Book.unite(lists.map(book_of)) catch OrderConflict(_) {
    expect suitable.is_empty()
    return
  }

  expect suitable.has(copy union.book.values())
  expect union.guesses.is_empty() == (suitable.count(order => order.size == union.book.size()) == 1)
}

test "every two scales of up to four values unite if they can" {
  all = sequences(4)
  for first in all {
    for second in all { check_by_search([first, second], all) }
  }
}

test "every three scales of up to three values unite if they can" {
  all = sequences(3)
  for first in all {
    for second in all {
      for third in all { check_by_search([first, second, third], all) }
    }
  }
}

// It takes four to show that the values below another go book by book, and not as they appeared.
test "every four scales of up to two of three values unite if they can" {
  all = sequences(3)
  short = all.filter(list => list.size <= 2)
  for first in short {
    for second in short {
      for third in short {
        for fourth in short { check_by_search([first, second, third, fourth], all) }
      }
    }
  }
}

type Rank = Int where 0 <= it < 12

// Drawn scales would nearly always conflict, so these all rise.
test "many scales that agree are united as the plain version does it" (drawn: List<List<Rank>>) {
  scales =
    drawn.map(ranks => plain.without_repeats(ranks.first_items(3).map(rank => Int(rank))).sorted())
  expect plain.ordered_union(scales) is not none
  check_union(scales.map(scale => all_on_scale(scale, true)))
}

test "every three unordered books of up to three values unite as their values first appear" {
  all = sequences(3).map(values => all_on_scale(values, false))
  for first in all {
    for second in all {
      for third in all { check_union([first, second, third]) }
    }
  }
}

test "every two books of up to three values unite as the plain version does, whichever are off-scale" {
  is_ordered = each(true, false)
  all = sequences(3).flat_map(values => off_scale_choices(values, is_ordered))
  for first in all {
    for second in all { check_union([first, second]) }
  }
}

test "two off-scale values change no order, guess or conflict, wherever three books have them" {
  all = sequences(3)
    .filter(values => values.size == 2)
    .flat_map(
      values => [values, [8] + values, [values[0], 8, 9, values[1]], [9] + values + [8]].map(
        mixed => Listed {
          values: mixed,
          off_scale: mixed.filter(value => value >= 8),
          is_ordered: true,
          is_open: false,
        }
      )
    )

  for first in all {
    for second in all {
      for third in all { check_union([first, second, third]) }
    }
  }
}
