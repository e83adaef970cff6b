// Checks the package against plain lists, in worlds small enough to try in full or nearly so.
import codebook { Book, Column, Order, OrderConflict, Union }
import ./plain { scales }

type Answer = a | b | c | d | e

fn keeps(whole: [Int], part: [Int]) -> Bool { whole.filter(value => part.has(value)) == part }

// The union has to succeed exactly when a search of every possible order finds one that suits.
fn check_union(lists: [List<Int>], candidates: [List<Int>]) {
  is_possible = candidates.any(whole => lists.all(list => keeps(whole, list)))
  books = lists.map(list => Book<Int>.new(list, :ordered, :closed))
  union = Book.unite(books) catch OrderConflict(conflict) {
    rankings = conflict.rankings
    expect not is_possible and plain.ordered_union(lists) is none
    expect Set.of(rankings.map(ranking => ranking.book)).size == rankings.size
    for at, ranking in rankings {
      expect keeps(lists[ranking.book], [ranking.lower, ranking.higher])
      expect ranking.higher == rankings[(at + 1) % rankings.size].lower
    }

    return
  }

  values = union.book.values()
  expect Set.of(values) == Set.of(lists.flat_map(list => copy list))
  expect plain.ordered_union(lists) == copy values
  for at, list in lists {
    expect keeps(values, list)
    expect union.recodings[at].table == list.map(value => values.find(value))
  }

  check_guesses(union, lists)
  orders = candidates.count(whole => {
    whole.size == values.size and lists.all(list => keeps(whole, list))
  })

  expect union.guesses.is_empty() == (orders == 1)
}

// The guesses have to be the plain version's, and each has to be free to go the other way.
fn check_guesses(union: Union<Int>, lists: [List<Int>]) {
  values = union.book.values()
  expect union.guesses.map(guess => (guess.lower, guess.higher)) == plain.guesses(values, lists)
  for guess in union.guesses {
    var swapped = copy values
    swapped.swap(
      values.find(guess.lower) else panic("it's lost"),
      values.find(guess.higher) else panic("it's lost"),
    )
    expect lists.all(list => keeps(swapped, list))
  }
}

test "every two scales of up to four values unite if they can" {
  all = scales(4)
  for first in all {
    for second in all { check_union([first, second], all) }
  }
}

test "every three scales of up to three values unite if they can" {
  all = scales(3)
  for first in all {
    for second in all {
      for third in all { check_union([first, second, third], all) }
    }
  }
}

type Rank = Int where 0 <= it < 12

// Drawn scales would nearly always conflict, so these all rise.
test "many scales that agree are united as the plain version does it" (drawn: List<List<Rank>>) {
  lists =
    drawn.map(ranks => plain.without_repeats(ranks.first_items(3).map(rank => Int(rank))).sorted())
  union = Book.unite(lists.map(list => Book<Int>.new(list, :ordered, :closed)))
  expect plain.ordered_union(lists) == copy union.book.values()
  check_guesses(union, lists)
}

// It takes four to show that the values below another go book by book, and not as they appeared.
test "every four scales of up to two of three values unite if they can" {
  all = scales(3)
  short = all.filter(list => list.size <= 2)
  for first in short {
    for second in short {
      for third in short {
        for fourth in short { check_union([first, second, third, fourth], all) }
      }
    }
  }
}

test "every three unordered books of up to three values unite as their values first appear" {
  all = scales(3)
  for first in all {
    for second in all {
      for third in all {
        lists = [first, second, third]
        union = Book.unite(lists.map(list => Book<Int>.new(list, :unordered, :closed)))
        expect union.book.values() == plain.unordered_union(lists)
      }
    }
  }
}

test "a lump takes the place of the first value that ends up in it" {
  order = each(Order.all)
  all = scales(4)
  for values in all {
    book = Book<Int>.new(values, order, :closed)
    for lumped in all.filter(list => list.all(value => values.has(value))) {
      for into in 0..=4 {
        renamed = values.map(value => if lumped.has(value) { into } else { value })
        expected = plain.without_repeats(renamed)
        lumping = book.lump(lumped, into)
        expect lumping.target.values() == expected
        expect lumping.table == renamed.map(value => expected.find(value))
        expect (lumping.target.order == :ordered)
          == (order == :ordered and plain.are_neighbors(values, lumped, into))
      }
    }
  }
}

test "lumping keeps the order exactly when the merged values are neighbors" {
  book = Book<Int>.new([0, 1, 2, 3], :ordered, :closed)
  for lumped in scales(4) {
    for into in 0..=4 {
      merged = book.values().filter(value => lumped.has(value) or value == into).sorted()
      are_neighbors = lumped.is_empty() or merged[merged.size - 1] - merged[0] == merged.size - 1
      expect (book.lump(lumped, into).target.order == :ordered) == are_neighbors
    }
  }
}

type Step = push(Answer?) | join(List<Answer?>) | trim | lump_rare(u8, Answer) | reverse_book

test "a column holds what a plain list does, whatever is done to its book" (steps: List<Step>) {
  var column = Column.new(Book<Answer>.empty(:unordered, :open)), model = List<Answer?>()
  for step in steps {
    match step {
      :push(answer) => {
        column.push(answer)
        model.push(answer)
      }
      :join(answers) => {
        other = Column.encode(Book<Answer>.empty(:unordered, :open), answers)
        union = Book.unite([other.book(), column.book()])
        column = union.recodings[1].apply(column)
        column.append(union.recodings[0].apply(other))
        model.extend(answers)
      }
      :trim => {
        column = column.tally().trim().apply(column)
        expect Set.of(column.book().values()) == Set.of(model.filter_map(answer => answer))
      }
      :lump_rare(pick, into) => {
        min_count = Int(pick) % 5
        column = column.tally().lump_rare(min_count, into).apply(column)
        model = model.map(answer => {
          is_rare = answer is not none and model.count(each => each == answer) < min_count
          if is_rare { some(into) } else { answer }
        })
      }
      :reverse_book => {
        reversed = Book<Answer>.new(column.book().values().reversed(), :unordered, :open)
        column = column.book().recoding_to(reversed).apply(column)
      }
    }

    expect column.values() == model
  }
}
