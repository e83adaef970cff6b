part of codebook

// Two neighbors in an ordered union, such that none of the books that were united has both.
pub data Guess<T: Owned> { lower: T, higher: T }

// The recodings lead to this book from those that were united. It respects them all, so any of them
// that has two of its neighbors has them as neighbors too. One pass over the tables finds those.
fn Book.find_guesses(self, recodings: [Recoding<T>]) -> List<Guess<T>> {
  // For each number, whether some book has its value along with the one just below.
  var is_settled = List.filled(@size(), false)
  for recoding in recodings {
    for at in 1..recoding.table.size {
      if recoding.table[at] is some(number) and recoding.table[at - 1] == number - 1 {
        is_settled[number] = true
      }
    }
  }

  var guesses = List<Guess<T>>()
  for number in 1..@size() {
    if not is_settled[number] {
      guesses.push(Guess { lower: @values()[number - 1], higher: @values()[number] })
    }
  }

  guesses
}
