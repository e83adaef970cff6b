part of codebook

// Two neighbors on an ordered union's scale, such that none of the books that were united has both.
pub data Guess<T: Owned> { lower: T, higher: T }

// The recodings lead to this book from those that were united. It respects them all, so any of them
// that has two of its neighbors has them as neighbors on its own scale. One pass over the tables
// finds those. `_books` is only for the proof.
fn Book.find_guesses(self, recodings: [Recoding<T>], _books: [Book<T>]) -> List<Guess<T>> {
  proved require recodings.size == _books.size and every at, recoding in recodings {
    recoding.source == _books[at] and recoding.target == self and recoding.changes_no_value()
  }

  proved require every book in _books { @respects(book) }
  proved require @keeps_off_scale_of(_books) and @lists_off_scale_last(_books)
  claim @has_guesses(result, _books)

  // For each number, whether some book has its value along with the one just below.
  var is_settled = List.filled(@size(), false)
  for book, recoding in recodings {
    invariant every number in 1..@size() {
      is_settled[number] == any done in 0..book { @is_settled_by(_books[done], number) }
    }

    spec before = is_settled
    var below: Int? = none
    for at, entry in recoding.table {
      invariant if below is some(last) { recoding.ranks_by(last, at) }
      invariant every number in 0..@size() {
        if recoding.ranks_by(number, at) { below is some(last) and number <= last }
      }

      invariant every number in 1..@size() {
        is_settled[number]
          == (before[number]
            or (recoding.ranks_by(number - 1, at) and recoding.ranks_by(number, at)))
      }

      if entry is some(number) and not @is_off_scale_at(number) {
        if below == number - 1 { is_settled[number] = true }
        below = number
      }
    }
  }

  var guesses = List<Guess<T>>()
  for number in 1..@size() {
    if not is_settled[number] and not @is_off_scale_at(number) {
      guesses.push(Guess { lower: @values()[number - 1], higher: @values()[number] })
    }
  }

  guesses
}
