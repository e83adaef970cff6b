// The terms that claims about uniting are written in: first the new book, then its guesses, and
// then the failures.

part of codebook

pub spec fn Book.has_just_values_of(self, books: [Book<T>]) -> Bool {
  every value: T { @has(value) == books.any(book => book.has(value)) }
}

// Whether each of the books' values is off-scale in this book just if it is in its own.
pub spec fn Book.keeps_off_scale_of(self, books: [Book<T>]) -> Bool {
  every book in books {
    every value: T {
      if book.has(value) { @is_off_scale(value) == book.is_off_scale(value) }
    }
  }
}

// Whether this book has just the other's on-scale values, in the same sequence.
pub spec fn Book.is_scale_of(self, other: Book<T>) -> Bool {
  @is_all_on_scale()
    and (every value: T { @has(value) == other.is_on_scale(value) })
    and every a: T {
      every b: T { @lists_before(a, b) == other.ranks_below(a, b) }
    }
}

// Picture the books' values in a queue, one book after another. This says whether `value` is listed
// after all that are ahead of one place in the queue, but before the value in that place.
pub spec fn Book.cuts_in(self, value: T, books: [Book<T>], at: Int, number: Int) -> Bool {
  0 <= at < books.size
    and 0 <= number < books[at].size()
    and @lists_before(value, books[at].values()[number])
    and (every ahead in 0..number { @lists_before(books[at].values()[ahead], value) })
    and every done in 0..at {
      every ahead in books[done].values() { @lists_before(ahead, value) }
    }
}

// Whether the books' values are listed as they first appear.
pub spec fn Book.never_cuts_in(self, books: [Book<T>]) -> Bool {
  every at, book in books {
    every number in 0..book.size() {
      every value: T { not @cuts_in(value, books, at, number) }
    }
  }
}

// Whether they're listed as they first appear, each preceded by just what has to rank below it.
pub spec fn Book.cuts_in_only_as_needed(self, books: [Book<T>]) -> Bool {
  opaque

  every at, book in books {
    every number, goal in book.values() {
      every value: T {
        if @cuts_in(value, books, at, number) {
          any higher: T {
            is_ranked_below(value, higher, books)
              and (higher == goal or @lists_before(higher, goal))
          }
        }
      }
    }
  }
}

pub spec fn is_ranked_below<T: Key + Copy + Owned>(lower: T, higher: T, books: [Book<T>]) -> Bool {
  any book in books { book.lists_before(lower, higher) }
}

// Whether only off-scale values follow an off-scale one, and those are listed as they first appear.
pub spec fn Book.lists_off_scale_last(self, books: [Book<T>]) -> Bool {
  every a: T {
    every b: T {
      if @lists_before(a, b) and @is_off_scale(a) {
        @is_off_scale(b) and appears_before(a, b, books)
      }
    }
  }
}

// Whether, wherever `later` is off-scale, `first` has already appeared in that book or an earlier
// one.
pub spec fn appears_before<T: Key + Copy + Owned>(first: T, later: T, books: [Book<T>]) -> Bool {
  every at, book in books {
    if book.is_off_scale(later) {
      book.lists_before(first, later) or any done in 0..at { books[done].has(first) }
    }
  }
}

// Whether these are just the neighbors on the scale that none of the books settles, from lowest to
// highest.
pub spec fn Book.has_guesses(self, guesses: [Guess<T>], books: [Book<T>]) -> Bool {
  @has_guesses_below(@size(), guesses, books)
}

spec fn Book.has_guesses_below(self, end: Int, guesses: [Guess<T>], books: [Book<T>]) -> Bool {
  (every guess in guesses {
    @numbers.get(guess.higher) is some(number)
      and number < end
      and @ranks_below(guess.lower, guess.higher)
      and @numbers.get(guess.lower) == number - 1
      and every book in books { not (book.has(guess.lower) and book.has(guess.higher)) }
  })
    and (every number in 1..min(end, @size()) {
      @is_off_scale(@values()[number])
        or (any book in books { @is_settled_by(book, number) })
        or any guess in guesses { guess.higher == @values()[number] }
    })
    and every later in 0..guesses.size {
      every earlier in 0..later {
        @lists_before(guesses[earlier].higher, guesses[later].higher)
      }
    }
}

// Whether the other book has on its scale both the value with this number and the one just below
// it.
spec fn Book.is_settled_by(self, other: Book<T>, number: Int) -> Bool {
  1 <= number < @size()
    and other.is_on_scale(@values()[number - 1])
    and other.is_on_scale(@values()[number])
}

pub spec fn disagree_on_off_scale<T: Key + Copy + Owned>(books: [Book<T>]) -> Bool {
  any value: T {
    books.any(book => book.is_off_scale(value)) and any book in books { book.is_on_scale(value) }
  }
}

pub spec fn MixedScale.is_real<T: Key + Copy + Owned>(self, books: [Book<T>]) -> Bool {
  books.get(@off_scale_in) is some(off)
    and off.is_off_scale(@value)
    and books.get(@on_scale_in) is some(on)
    and on.is_on_scale(@value)
}

pub spec fn Ranking.is_true_of<T: Key + Copy + Owned>(self, books: [Book<T>]) -> Bool {
  0 <= @book < books.size and books[@book].lists_before(@lower, @higher)
}

// Whether the books do rank these values so, and the rankings form a circle.
pub spec fn OrderConflict.is_real<T: Key + Copy + Owned>(self, books: [Book<T>]) -> Bool {
  @rankings.size > 0
    and @rankings[@rankings.size - 1].higher == @rankings[0].lower
    and (every at in 1..@rankings.size { @rankings[at - 1].higher == @rankings[at].lower })
    and every ranking in @rankings { ranking.is_true_of(books) }
}

pub spec fn OrderConflict.is_on_scale<T: Key + Copy + Owned>(self, books: [Book<T>]) -> Bool {
  every ranking in @rankings {
    books.get(ranking.book) is some(book) and book.ranks_below(ranking.lower, ranking.higher)
  }
}

pub spec fn OrderConflict.names_no_book_twice(self) -> Bool {
  every later in 0..@rankings.size {
    every earlier in 0..later { @rankings[earlier].book != @rankings[later].book }
  }
}
