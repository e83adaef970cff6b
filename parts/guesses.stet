part of codebook

// Two neighbors on an ordered union's scale, such that none of the books that were united has both.
pub data Guess<T: Owned> { lower: T, higher: T }

// The recodings lead to this book from those that were united. It respects them all, so any of them
// that has two of its neighbors has them as neighbors on its own scale. One pass over the tables
// finds those. `_books` is only for the proof.
fn Book.find_guesses(self, recodings: [Recoding<T>], _books: [Book<T>]) -> List<Guess<T>> {
  proved require recodings.size == _books.size and every at, recoding in recodings {
    recoding.source == _books[at] and recoding.target == self and recoding.lumps_nothing()
  }

  proved require every book in _books { @respects(book) }
  claim @has_guesses(result, _books)

  // For each number, whether some book has its value along with the one just below.
  var is_settled = List.filled(@size(), false)
  for book, recoding in recodings {
    invariant every number in 1..@size() {
      is_settled[number] == any done in 0..book { @is_settled_by(_books[done], number) }
    }

    var below: Int? = none
    for entry in recoding.table {
      if entry is some(number) and not @is_marked(number) {
        if below == number - 1 { is_settled[number] = true }
        below = number
      }
    }
  }

  var guesses = List<Guess<T>>()
  for number in 1..@size() {
    invariant @has_guesses_below(number, guesses, _books)

    if not is_settled[number] and not @is_marked(number) {
      guesses.push(Guess { lower: @values()[number - 1], higher: @values()[number] })
    }
  }

  guesses
}

// Whether these are just the neighbors that none of the books settles, from lowest to highest.
pub spec fn Book.has_guesses(self, guesses: [Guess<T>], books: [Book<T>]) -> Bool {
  @has_guesses_below(@size(), guesses, books)
}

spec fn Book.has_guesses_below(self, end: Int, guesses: [Guess<T>], books: [Book<T>]) -> Bool {
  (every guess in guesses {
    @numbers.get(guess.higher) is some(number)
      and number < end
      and @numbers.get(guess.lower) == number - 1
      and every book in books { not (book.has(guess.lower) and book.has(guess.higher)) }
  })
    and (every number in 1..min(end, @size()) {
      (any book in books { @is_settled_by(book, number) })
        or any guess in guesses { guess.higher == @values()[number] }
    })
    and every later in 0..guesses.size {
      every earlier in 0..later {
        @lists_before(guesses[earlier].higher, guesses[later].higher)
      }
    }
}

// Whether the other book has both the value with this number and the one just below it.
spec fn Book.is_settled_by(self, other: Book<T>, number: Int) -> Bool {
  1 <= number < @size() and other.has(@values()[number - 1]) and other.has(@values()[number])
}
