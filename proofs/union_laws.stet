// The lemmas behind proved.stet's laws about uniting.

part of proved

// Whether the book's scale has no gaps, and `other` has each two neighbors on it the same way
// round.
spec fn keeps_neighbors(other: Book<Text>, book: Book<Text>) -> Bool {
  every at in 1..book.size() {
    if book.is_on_scale(book.values()[at]) {
      book.is_on_scale(book.values()[at - 1])
        and other.ranks_below(book.values()[at - 1], book.values()[at])
    }
  }
}

// With no guess, some book has each two neighbors on the scale.
proof fn allowed_books_keep_neighbors(
  books: [Book<Text>],
  book: Book<Text>,
  guesses: [Guess<Text>],
  other: Book<Text>,
) {
  require allow(books, book) and allow(books, other) and book.lists_off_scale_last(books)
  require book.has_guesses(guesses, books) and guesses.is_empty()

  claim keeps_neighbors(other, book)

  prove every at in 1..book.size() {
    if book.is_on_scale(book.values()[at]) {
      any given in books { given.ranks_below(book.values()[at - 1], book.values()[at]) }
    }
  }
}

proof fn same_neighbors_same_scale(book: Book<Text>, other: Book<Text>) {
  require keeps_neighbors(other, book) and other.has_same_off_scale(book)
  require every value: Text { book.has(value) == other.has(value) }

  claim have_same_scale(other, book)

  // The neighbors form one chain, which ranks every two values on the scale.
  prove every low in 0..book.size() { ranks_below_the_rest(book, other, low) } by {
    neighbors_chain(book, other, low)
  }

  prove other.respects(book)
}

spec fn ranks_below_the_rest(book: Book<Text>, other: Book<Text>, low: Int) -> Bool {
  0 <= low and every high in low + 1..book.size() {
    if book.is_on_scale(book.values()[high]) {
      other.ranks_below(book.values()[low], book.values()[high])
    }
  }
}

// Going from neighbor to neighbor, `other` has the value at `low` below the rest of the book's
// scale.
proof fn neighbors_chain(book: Book<Text>, other: Book<Text>, low: Int) {
  require 0 <= low < book.size() and keeps_neighbors(other, book)
  decreases book.size() - low

  claim ranks_below_the_rest(book, other, low)

  if low + 1 < book.size() { neighbors_chain(book, other, low + 1) }
}
