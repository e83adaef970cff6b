// The terms that parts/merge.stet's proofs are written in.

part of codebook

// Whether `united` has just the placed values of the books, in each book's order.
spec fn Merge.is_sound(self, books: [Book<T>]) -> Bool {
  @placed.size == books.size
    and @united.is_off_scale.is_empty()
    and (every value in @united.values { books.any(book => book.has(value)) })
    and every at, book in books {
      0 <= @placed[at] <= book.size()
        and (every number, value in book.values() {
          @united.book().has(value) == (number < @placed[at])
        })
        and every high in 0..@placed[at] {
          every low in 0..high {
            @united.book().lists_before(book.values()[low], book.values()[high])
          }
        }
    }
}

spec fn Merge.extends(self, earlier: Merge<T>) -> Bool {
  @united.order == earlier.united.order
    and @united.growth == earlier.united.growth
    and @placed.size == earlier.placed.size
    and every at, count in earlier.placed { count <= @placed[at] }
}

// Whether the first `count` of a value's holders have nothing unplaced below it.
spec fn Merge.has_cleared(self, holders: [Holder], count: Int) -> Bool {
  0 <= count <= holders.size and every at in 0..count {
    0 <= holders[at].book < @placed.size and holders[at].number <= @placed[holders[at].book]
  }
}

// Whether the last value, if there is one, is from one of the first `count` books.
spec fn Book.ends_within(self, books: [Book<T>], count: Int) -> Bool {
  @size() == 0 or any at, book in books { at < count and book.has(@values()[@size() - 1]) }
}

// Whether this is the earlier book, then values that had to go below `goal`, and then `goal`.
spec fn Book.adds_just_enough_for(self, goal: T, earlier: Book<T>, books: [Book<T>]) -> Bool {
  earlier.values().is_prefix_of(@values())
    and @size() > 0
    and @values()[@size() - 1] == goal
    and every value: T {
      if @has(value) and not earlier.has(value) and value != goal {
        any higher: T { is_ranked_below(value, higher, books) and @has(higher) }
      }
    }
}

// Working up to the first value that's still unplaced lets no other cut in without need.
proof fn takes_its_turn<T: Key + Copy + Owned>(
  before: Merge<T>,
  after: Merge<T>,
  books: [Book<T>],
  at: Int,
) {
  require before.is_sound(books) and 0 <= at < books.size and before.placed[at] < books[at].size()
  require every done in 0..at { before.placed[done] == books[done].size() }
  require before.united.book().cuts_in_only_as_needed(books)
    and before.united.book().ends_within(books, at + 1)
  require after.united.book()
    .adds_just_enough_for(books[at].values()[before.placed[at]], before.united.book(), books)

  claim after.united.book().cuts_in_only_as_needed(books)

  // The earlier values keep their places.
  prove every b in before.united.values {
    every a: T {
      after.united.book().lists_before(a, b) == before.united.book().lists_before(a, b)
    }
  }

  // So a value either cut in already, or is new and cuts in just ahead of the goal.
  prove every other, book in books {
    every number in 0..book.size() {
      every value: T {
        if after.united.book().cuts_in(value, books, other, number) {
          if number < before.placed[other] {
            before.united.book().cuts_in(value, books, other, number)
          } else {
            other == at and number == before.placed[at] and not before.united.book().has(value)
          }
        }
      }
    }
  }
}

// Each ranking in a circle has a different lower value, and a book has just one lowest unplaced
// one.
proof fn closes_circle<T: Key + Copy + Owned>(
  conflict: OrderConflict<T>,
  waiting: Map<T, Wait<T>>,
  start: Int,
  books: [Book<T>],
  placed: [Int],
) {
  require 0 <= start < waiting.size and placed.size == books.size
  require every key, wait in waiting {
    wait.ranking.higher == key
      and wait.ranking.is_true_of(books)
      and books[wait.ranking.book].number_of(wait.ranking.lower) == placed[wait.ranking.book]
  }

  require every at in 0..waiting.size {
    waiting.value_at(at).ranking.lower
      == waiting.key_at(if at + 1 < waiting.size { at + 1 } else { start })
  }

  require conflict.rankings == waiting.values()[start..].map(wait => wait.ranking).reversed()

  claim conflict.is_real(books) and conflict.names_no_book_twice()

  prove every at, ranking in conflict.rankings {
    ranking == waiting.value_at(waiting.size - 1 - at).ranking
  }
}

spec fn Holder.holds<T: Key + Copy + Owned>(self, value: T, books: [Book<T>]) -> Bool {
  0 <= @book < books.size
    and 0 <= @number < books[@book].size()
    and books[@book].values()[@number] == value
}

spec fn are_holders_of<T: Key + Copy + Owned>(
  holders: [Holder],
  value: T,
  books: [Book<T>],
) -> Bool {
  (every holder in holders { holder.holds(value, books) }) and every at, book in books {
    if book.has(value) {
      any holder in holders { holder.book == at }
    }
  }
}

spec fn are_true_holders<T: Key + Copy + Owned>(
  holders: Map<T, List<Holder>>,
  books: [Book<T>],
) -> Bool {
  every value, found in holders {
    found.size > 0 and every holder in found { holder.holds(value, books) }
  }
}

spec fn lists_holder<T: Key + Copy + Owned>(
  holders: Map<T, List<Holder>>,
  value: T,
  book: Int,
) -> Bool {
  holders.get(value) is some(found) and any holder in found { holder.book == book }
}

spec fn lists_holders_of<T: Key + Copy + Owned>(
  holders: Map<T, List<Holder>>,
  books: [Book<T>],
  count: Int,
) -> Bool {
  every at in 0..count {
    every value in books[at].values() { lists_holder(holders, value, at) }
  }
}

// Whether the map has an entry for each value, which lists just the books that have it.
spec fn are_holders<T: Key + Copy + Owned>(
  holders: Map<T, List<Holder>>,
  books: [Book<T>],
) -> Bool {
  are_true_holders(holders, books) and lists_holders_of(holders, books, books.size)
}
