// The terms that parts/merge.stet's proofs are written in.

part of codebook

// Whether `united` has just the placed values of the books, in each book's order.
spec fn Merge.is_sound(self, books: [Book<T>]) -> Bool {
  @placed.size == books.size
    and (every value in @united.values() { books.any(book => book.has(value)) })
    and every at, book in books {
      0 <= @placed[at] <= book.size()
        and (every number, value in book.values() { @united.has(value) == (number < @placed[at]) })
        and every high in 0..@placed[at] {
          every low in 0..high {
            @united.lists_before(book.values()[low], book.values()[high])
          }
        }
    }
}

spec fn Merge.extends(self, earlier: Merge<T>) -> Bool {
  @united.order == earlier.united.order
    and @united.growth == earlier.united.growth
    and @placed.size == earlier.placed.size
    and every at, count in earlier.placed { count <= @placed[at] }
}

spec fn Holder.holds<T: Key + Copy + Owned>(self, value: T, books: [Book<T>]) -> Bool {
  0 <= @book < books.size
    and 0 <= @number < books[@book].size()
    and books[@book].values()[@number] == value
}

spec fn are_holders_of<T: Key + Copy + Owned>(
  holders: [Holder],
  value: T,
  books: [Book<T>],
) -> Bool {
  (every holder in holders { holder.holds(value, books) }) and every at, book in books {
    if book.has(value) {
      any holder in holders { holder.book == at }
    }
  }
}

spec fn are_true_holders<T: Key + Copy + Owned>(
  holders: Map<T, List<Holder>>,
  books: [Book<T>],
) -> Bool {
  every value, found in holders {
    found.size > 0 and every holder in found { holder.holds(value, books) }
  }
}

spec fn lists_holder<T: Key + Copy + Owned>(
  holders: Map<T, List<Holder>>,
  value: T,
  book: Int,
) -> Bool {
  holders.get(value) is some(found) and any holder in found { holder.book == book }
}

spec fn lists_holders_of<T: Key + Copy + Owned>(
  holders: Map<T, List<Holder>>,
  books: [Book<T>],
  count: Int,
) -> Bool {
  every at in 0..count {
    every value in books[at].values() { lists_holder(holders, value, at) }
  }
}

// Whether the map has an entry for each value, which lists just the books that have it.
spec fn are_holders<T: Key + Copy + Owned>(
  holders: Map<T, List<Holder>>,
  books: [Book<T>],
) -> Bool {
  are_true_holders(holders, books) and lists_holders_of(holders, books, books.size)
}
