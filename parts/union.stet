part of codebook

// `recodings[i]` takes data from the i-th of the books that were united to `book`. `guesses` has
// the rankings in `book` that the union chose for itself, from lowest to highest.
pub data Union<T: Key + Copy + Owned> {
  book: Book<T>,
  recodings: List<Recoding<T>>,
  guesses: List<Guess<T>>,
}

// Says that one of the books, given by its position, ranks `lower` below `higher`.
pub data Ranking<T: Owned> { book: Int, lower: T, higher: T }

// Rankings that can't all hold, since each one's higher value is the next one's lower, and the last
// leads back to the first. Each is from a different book, so two books give one pair of values.
pub data OrderConflict<T: Owned> { rankings: List<Ranking<T>> }

pub data MixedOrder {}

// A value that's off-scale in one book and on-scale in another, which are given by their positions.
pub data MixedScale<T: Owned> { value: T, off_scale_in: Int, on_scale_in: Int }

pub OrderConflict<T: Shown + Owned> is Shown {
  fn text(self) -> Text {
    rankings =
      @rankings.map(each => "book {each.book} has {shown(each.lower)} below {shown(each.higher)}")
    "the code books' orders conflict: {rankings.join(", and ")}"
  }
}

pub MixedOrder is Shown {
  fn text(self) -> Text { "an ordered code book can't be united with an unordered one" }
}

pub MixedScale<T: Shown + Owned> is Shown {
  fn text(self) -> Text {
    "{shown(@value)} is off-scale in book {@off_scale_in}, but on-scale in book {@on_scale_in}"
  }
}

// Makes a book with the values of all these books, which is open if any of them is. They have to be
// all ordered or all unordered, and to agree on whether each value is off-scale.
//
// Unordered values are listed as they first appear. Ordered ones are taken in that sequence too,
// but each is preceded by whatever the books rank below it, and the off-scale ones come last.
pub fn Book.unite(books: [Book<T>]) -> Union<T>
    fails MixedOrder | MixedScale<T> | OrderConflict<T> {
  spec has_ordered = books.any(book => book.order == :ordered)
  spec has_unordered = books.any(book => book.order == :unordered)

  claim terminates
  claim (fails MixedOrder) == (has_ordered and has_unordered)
  claim (fails MixedScale) == (not (has_ordered and has_unordered) and disagree_on_off_scale(books))
  claim if fails MixedScale(mixed) { mixed.is_real(books) }
  claim if fails OrderConflict(conflict) { has_ordered and conflict.is_real(books) }
  claim if fails OrderConflict(conflict) { conflict.is_on_scale(books) }
  claim if fails OrderConflict(conflict) { conflict.names_no_book_twice() }
  claim if succeeds {
    result.book.has_just_values_of(books) and result.book.keeps_off_scale_of(books)
  }

  claim if succeeds { (result.book.order == :ordered) == has_ordered }
  claim if succeeds {
    (result.book.growth == :open) == books.any(book => book.growth == :open)
  }

  claim if succeeds and has_ordered {
    every book in books { result.book.respects(book) }
  }

  claim if succeeds {
    if has_ordered {
      result.book.cuts_in_only_as_needed(scales_of(books))
        and result.book.lists_off_scale_last(books)
    } else {
      result.book.never_cuts_in(books)
    }
  }

  // Numbers that were stored with the first of some unordered books still mean the same.
  claim if succeeds and has_unordered { books[0].values().is_prefix_of(result.book.values()) }

  claim if succeeds {
    result.recodings.size == books.size and every at, recoding in result.recodings {
      recoding.source == books[at]
        and recoding.target == result.book
        and recoding.changes_no_value()
    }
  }

  claim if succeeds {
    if has_ordered {
      result.book.has_guesses(result.guesses, books)
    } else {
      result.guesses.is_empty()
    }
  }

  order = shared_order(books)
  off_scale = collect_off_scale(books)
  check_off_scale_agrees(books, off_scale)

  growth: Growth = if books.any(book => book.growth == :open) { :open } else { :closed }
  match order {
    :ordered => unite_ordered(books, off_scale, growth)
    :unordered => unite_unordered(books, growth)
  }
}

// The union of no books is unordered.
fn shared_order<T: Key + Copy + Owned>(books: [Book<T>]) -> Order fails MixedOrder {
  if books.all(book => book.order == :unordered) { return :unordered }
  if books.any(book => book.order == :unordered) { fail MixedOrder {} }
  :ordered
}

// The books' off-scale values, which the set keeps in the sequence that they first appear.
fn collect_off_scale<T: Key + Copy + Owned>(books: [Book<T>]) -> Set<T> {
  claim are_off_scale_in(result, books) and follow_first_appearance(result, books)

  var found = Set<T>()
  for at, book in books {
    if not book.has_off_scale() { continue }
    for number, value in book.values() {
      invariant every each: T {
        found.has(each)
          == (books[..at].any(done => done.is_off_scale(each))
            or (book.is_off_scale(each) and book.values()[..number].has(each)))
      }

      invariant follow_first_appearance(found, books)

      if book.is_off_scale_at(number) { found.add(value) }
    }
  }

  found
}

// Refuses the books if one of them has on its scale a value that's among their off-scale ones.
fn check_off_scale_agrees<T: Key + Copy + Owned>(books: [Book<T>], off_scale: Set<T>)
    fails MixedScale<T> {
  proved require are_off_scale_in(off_scale, books)
  claim fails == disagree_on_off_scale(books)
  claim if fails mixed { mixed.is_real(books) }

  if off_scale.is_empty() { return }

  for on_scale_in, book in books {
    invariant every done in 0..on_scale_in {
      every each: T { not (books[done].is_on_scale(each) and off_scale.has(each)) }
    }

    for number, value in book.values() {
      if not book.is_off_scale_at(number)
          and off_scale.has(value)
          and books.find_where(other => other.is_off_scale(value)) is some(off_scale_in) {
        fail MixedScale<T> { value, off_scale_in, on_scale_in }
      }
    }
  }
}

fn unite_unordered<T: Key + Copy + Owned>(books: [Book<T>], growth: Growth) -> Union<T> {
  proved require not disagree_on_off_scale(books)

  united = collect_values(books, growth)
  Union { book: united, recodings: books.map(book => book.recoding_to(united)), guesses: [] }
}

// Lists the books' values as they first appear, off-scale or not.
fn collect_values<T: Key + Copy + Owned>(books: [Book<T>], growth: Growth) -> Book<T> {
  proved require not disagree_on_off_scale(books)
  claim result.has_just_values_of(books) and result.order == :unordered and result.growth == growth
  claim result.never_cuts_in(books) and result.keeps_off_scale_of(books)
  claim if books.size > 0 { books[0].values().is_prefix_of(result.values()) }

  var united = Draft<T>.empty(:unordered, growth)
  if books.first() is some(first) { united.reserve(first.size()) }
  for at, book in books {
    invariant if at == 0 {
      united.values.size == 0
    } else {
      books[0].values().is_prefix_of(united.values)
    }

    for number, value in book.values() {
      invariant united.book().never_cuts_in(books)
      invariant if at == 0 {
        united.values == book.values()[..number]
      } else {
        books[0].values().is_prefix_of(united.values)
      }

      invariant every each: T {
        united.book().has(each)
          == (books[..at].any(done => done.has(each)) or book.values()[..number].has(each))
      }

      invariant united.book().has_off_scale_as_in(books)

      spec before = united.book()
      united.include(value, book.is_off_scale_at(number))

      // The earlier values keep their places, and a new one goes after them all.
      prove every a: T {
        every b: T {
          united.book().lists_before(a, b)
            == (before.lists_before(a, b) or (before.has(a) and b == value and not before.has(b)))
        }
      }
    }
  }

  united.book()
}
