part of codebook

// `recodings[i]` takes data from the i-th of the books that were united to `book`. `guesses` has
// the rankings in `book` that the union chose for itself, from lowest to highest.
pub data Union<T: Key + Copy + Owned> {
  book: Book<T>,
  recodings: List<Recoding<T>>,
  guesses: List<Guess<T>>,
}

// Says that one of the books, given by its position, ranks `lower` below `higher`.
pub data Ranking<T: Owned> { book: Int, lower: T, higher: T }

// Rankings that can't all hold, since each one's higher value is the next one's lower, and the last
// leads back to the first. Each is from a different book, so two books give one pair of values.
pub data OrderConflict<T: Owned> { rankings: List<Ranking<T>> }

pub data MixedOrder {}

pub OrderConflict<T: Shown + Owned> is Shown {
  fn text(self) -> Text {
    rankings =
      @rankings.map(each => "book {each.book} has {shown(each.lower)} below {shown(each.higher)}")
    "the code books' orders conflict: {rankings.join(", and ")}"
  }
}

pub MixedOrder is Shown {
  fn text(self) -> Text { "an ordered code book can't be united with an unordered one" }
}

// Makes a book with the values of all these books, which is open if any of them is. They have to be
// all ordered or all unordered, and to agree on whether each value is off-scale.
//
// Unordered values are listed as they first appear. Ordered ones are taken in that sequence too,
// but each is preceded by whatever the books rank below it, and the off-scale ones come last.
pub fn Book.unite(books: [Book<T>]) -> Union<T>
    fails MixedOrder | MixedScale<T> | OrderConflict<T> {
  spec has_ordered = books.any(book => book.order == :ordered)
  spec has_unordered = books.any(book => book.order == :unordered)

  claim terminates
  claim (fails MixedOrder) == (has_ordered and has_unordered)
  claim (fails MixedScale) == (not (has_ordered and has_unordered) and disagree_on_off_scale(books))
  claim if fails MixedScale(mixed) { mixed.is_real(books) }
  claim if fails OrderConflict(conflict) { has_ordered and conflict.is_real(books) }
  claim if fails OrderConflict(conflict) { conflict.is_on_scale(books) }
  claim if fails OrderConflict(conflict) { conflict.names_no_book_twice() }
  claim if succeeds {
    result.book.has_just_values_of(books) and result.book.keeps_off_scale_of(books)
  }

  claim if succeeds { (result.book.order == :ordered) == has_ordered }
  claim if succeeds {
    (result.book.growth == :open) == books.any(book => book.growth == :open)
  }

  claim if succeeds and has_ordered {
    every book in books { result.book.respects(book) }
  }

  claim if succeeds {
    if has_ordered {
      result.book.cuts_in_only_as_needed(scales_of(books))
        and result.book.lists_off_scale_last(books)
    } else {
      result.book.never_cuts_in(books)
    }
  }

  // Numbers that were stored with the first of some unordered books still mean the same.
  claim if succeeds and has_unordered { books[0].values().is_prefix_of(result.book.values()) }

  claim if succeeds {
    result.recodings.size == books.size and every at, recoding in result.recodings {
      recoding.source == books[at]
        and recoding.target == result.book
        and recoding.changes_no_value()
    }
  }

  claim if succeeds {
    if has_ordered {
      result.book.has_guesses(result.guesses, books)
    } else {
      result.guesses.is_empty()
    }
  }

  is_ordered = books.any(book => book.order == :ordered)
  if is_ordered and books.any(book => book.order == :unordered) { fail MixedOrder {} }

  off_scale = collect_off_scale(books)
  check_off_scale_agrees(books, off_scale)

  growth: Growth = if books.any(book => book.growth == :open) { :open } else { :closed }
  on_scale = if not is_ordered {
    collect_values(books, growth)
  } else if off_scale.values.is_empty() {
    merge_orders(books, growth)  // This saves copying the list of books.
  } else {
    merge_orders(scales_of(books), growth)
  }

  united = on_scale.with_off_scale(off_scale)
  if is_ordered {
    proof extending_cuts_in_nowhere(united, on_scale, off_scale.book(), scales_of(books))
  }

  recodings = books.map(book => book.recoding_to(united))
  guesses = if is_ordered { united.find_guesses(recodings, books) } else { List<Guess<T>>() }
  Union { book: united, recodings, guesses }
}

fn collect_values<T: Key + Copy + Owned>(books: [Book<T>], growth: Growth) -> Book<T> {
  claim result.has_just_values_of(books) and result.order == :unordered and result.growth == growth
  claim result.never_cuts_in(books) and result.is_all_on_scale()
  claim if books.size > 0 { books[0].values().is_prefix_of(result.values()) }

  var united = Draft<T>.empty(:unordered, growth)
  for at, book in books {
    invariant if at == 0 {
      united.values.size == 0
    } else {
      books[0].values().is_prefix_of(united.values)
    }

    for number, value in book.values() {
      invariant united.book().never_cuts_in(books)
      invariant if at == 0 {
        united.values == book.values()[..number]
      } else {
        books[0].values().is_prefix_of(united.values)
      }

      invariant every each: T {
        united.book().has(each)
          == (books[..at].any(done => done.has(each)) or book.values()[..number].has(each))
      }

      spec before = united.book()
      united.include(value)

      // The earlier values keep their places, and a new one goes after them all.
      prove every a: T {
        every b: T {
          united.book().lists_before(a, b)
            == (before.lists_before(a, b) or (before.has(a) and b == value and not before.has(b)))
        }
      }
    }
  }

  united.book()
}

pub spec fn Book.has_just_values_of(self, books: [Book<T>]) -> Bool {
  every value: T { @has(value) == books.any(book => book.has(value)) }
}

// Whether this book ranks all of the other's on-scale values in the same order.
pub spec fn Book.respects(self, other: Book<T>) -> Bool {
  every low: T {
    every high: T {
      if other.ranks_below(low, high) { @ranks_below(low, high) }
    }
  }
}

// Picture the books' values in a queue, one book after another. This says whether `value` is listed
// after all that are ahead of one place in the queue, but before the value in that place.
pub spec fn Book.cuts_in(self, value: T, books: [Book<T>], at: Int, number: Int) -> Bool {
  0 <= at < books.size
    and 0 <= number < books[at].size()
    and @lists_before(value, books[at].values()[number])
    and (every ahead in 0..number { @lists_before(books[at].values()[ahead], value) })
    and every done in 0..at {
      every ahead in books[done].values() { @lists_before(ahead, value) }
    }
}

// Whether the books' values are listed as they first appear.
pub spec fn Book.never_cuts_in(self, books: [Book<T>]) -> Bool {
  every at, book in books {
    every number in 0..book.size() {
      every value: T { not @cuts_in(value, books, at, number) }
    }
  }
}

// Whether they're listed as they first appear, each preceded by just what has to rank below it.
pub spec fn Book.cuts_in_only_as_needed(self, books: [Book<T>]) -> Bool {
  opaque

  every at, book in books {
    every number, goal in book.values() {
      every value: T {
        if @cuts_in(value, books, at, number) {
          any higher: T {
            is_ranked_below(value, higher, books)
              and (higher == goal or @lists_before(higher, goal))
          }
        }
      }
    }
  }
}

pub spec fn is_ranked_below<T: Key + Copy + Owned>(lower: T, higher: T, books: [Book<T>]) -> Bool {
  any book in books { book.lists_before(lower, higher) }
}

pub spec fn Ranking.is_true_of<T: Key + Copy + Owned>(self, books: [Book<T>]) -> Bool {
  0 <= @book < books.size and books[@book].lists_before(@lower, @higher)
}

// Whether the books do rank these values so, and the rankings form a circle.
pub spec fn OrderConflict.is_real<T: Key + Copy + Owned>(self, books: [Book<T>]) -> Bool {
  @rankings.size > 0
    and @rankings[@rankings.size - 1].higher == @rankings[0].lower
    and (every at in 1..@rankings.size { @rankings[at - 1].higher == @rankings[at].lower })
    and every ranking in @rankings { ranking.is_true_of(books) }
}

pub spec fn OrderConflict.is_on_scale<T: Key + Copy + Owned>(self, books: [Book<T>]) -> Bool {
  every ranking in @rankings {
    books.get(ranking.book) is some(book) and book.ranks_below(ranking.lower, ranking.higher)
  }
}

pub spec fn OrderConflict.names_no_book_twice(self) -> Bool {
  every later in 0..@rankings.size {
    every earlier in 0..later { @rankings[earlier].book != @rankings[later].book }
  }
}
