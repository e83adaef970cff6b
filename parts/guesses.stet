part of codebook

// Two neighbors on an ordered union's scale, such that none of the books that were united has both.
pub data Guess<T: Owned> { lower: T, higher: T }

// The recodings lead to this book from those that were united. It respects them all, so any of them
// that has two of its neighbors has them as neighbors on its own scale. One pass over the tables
// finds those. `_books` is only for the proof.
fn Book.find_guesses(self, recodings: [Recoding<T>], _books: [Book<T>]) -> List<Guess<T>> {
  proved require recodings.size == _books.size and every at, recoding in recodings {
    recoding.source == _books[at] and recoding.target == self and recoding.changes_no_value()
  }

  proved require every book in _books { @respects(book) }
  proved require @keeps_off_scale_of(_books) and @lists_off_scale_last(_books)
  claim @has_guesses(result, _books)

  // For each number, whether some book has its value along with the one just below.
  var is_settled = List.filled(@size(), false)
  for book, recoding in recodings {
    invariant every number in 1..@size() {
      is_settled[number] == any done in 0..book { @is_settled_by(_books[done], number) }
    }

    spec before = is_settled
    var below: Int? = none
    for at, entry in recoding.table {
      invariant if below is some(last) { recoding.ranks_by(last, at) }
      invariant every number in 0..@size() {
        if recoding.ranks_by(number, at) { below is some(last) and number <= last }
      }

      invariant every number in 1..@size() {
        is_settled[number]
          == (before[number]
            or (recoding.ranks_by(number - 1, at) and recoding.ranks_by(number, at)))
      }

      if entry is some(number) and not @is_off_scale_at(number) {
        if below == number - 1 { is_settled[number] = true }
        below = number
      }
    }
  }

  var guesses = List<Guess<T>>()
  for number in 1..@size() {
    if not is_settled[number] and not @is_off_scale_at(number) {
      guesses.push(Guess { lower: @values()[number - 1], higher: @values()[number] })
    }
  }

  guesses
}

// Whether these are just the neighbors on the scale that none of the books settles, from lowest to
// highest.
pub spec fn Book.has_guesses(self, guesses: [Guess<T>], books: [Book<T>]) -> Bool {
  @has_guesses_below(@size(), guesses, books)
}

spec fn Book.has_guesses_below(self, end: Int, guesses: [Guess<T>], books: [Book<T>]) -> Bool {
  (every guess in guesses {
    @numbers.get(guess.higher) is some(number)
      and number < end
      and @ranks_below(guess.lower, guess.higher)
      and @numbers.get(guess.lower) == number - 1
      and every book in books { not (book.has(guess.lower) and book.has(guess.higher)) }
  })
    and (every number in 1..min(end, @size()) {
      @is_off_scale(@values()[number])
        or (any book in books { @is_settled_by(book, number) })
        or any guess in guesses { guess.higher == @values()[number] }
    })
    and every later in 0..guesses.size {
      every earlier in 0..later {
        @lists_before(guesses[earlier].higher, guesses[later].higher)
      }
    }
}

// Whether the other book has on its scale both the value with this number and the one just below
// it.
spec fn Book.is_settled_by(self, other: Book<T>, number: Int) -> Bool {
  1 <= number < @size()
    and other.is_on_scale(@values()[number - 1])
    and other.is_on_scale(@values()[number])
}

// Whether the target's value with this number is on the source's scale, among its first `count`
// values.
spec fn Recoding.ranks_by(self, number: Int, count: Int) -> Bool {
  0 <= number < @target.size()
    and @source.is_on_scale(@target.values()[number])
    and @source.number_of(@target.values()[number]) is some(at)
    and at < count
}
