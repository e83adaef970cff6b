// Sets the off-scale values of some books aside while they're united, and then puts them back.

part of codebook

// A value that's off-scale in one book and on-scale in another, which are given by their positions.
pub data MixedScale<T: Owned> { value: T, off_scale_in: Int, on_scale_in: Int }

pub MixedScale<T: Shown + Owned> is Shown {
  fn text(self) -> Text {
    "{shown(@value)} is off-scale in book {@off_scale_in}, but on-scale in book {@on_scale_in}"
  }
}

// Lists the books' off-scale values as they first appear.
fn collect_off_scale<T: Key + Copy + Owned>(books: [Book<T>]) -> Draft<T> {
  claim every value: T {
    result.book().has(value) == books.any(book => book.is_off_scale(value))
  }

  claim result.book().follows_first_appearance(books)

  var found = Draft<T>.empty(:unordered, :closed)
  for at, book in books {
    if not book.has_off_scale() { continue }
    for number, value in book.values() {
      invariant every each: T {
        found.book().has(each)
          == (books[..at].any(done => done.is_off_scale(each))
            or (book.is_off_scale(each) and book.values()[..number].has(each)))
      }

      invariant found.book().follows_first_appearance(books)

      if book.is_off_scale_at(number) { found.include(value) }
    }
  }

  found
}

// Refuses the books if one of them has on its scale a value that's among their off-scale ones.
fn check_off_scale_agrees<T: Key + Copy + Owned>(books: [Book<T>], off_scale: Draft<T>)
    fails MixedScale<T> {
  proved require every value: T {
    off_scale.book().has(value) == books.any(book => book.is_off_scale(value))
  }

  claim fails == disagree_on_off_scale(books)
  claim if fails mixed { mixed.is_real(books) }

  if off_scale.values.is_empty() { return }

  for on_scale_in, book in books {
    invariant every done in 0..on_scale_in {
      every each: T {
        not (books[done].is_on_scale(each) and off_scale.book().has(each))
      }
    }

    for number, value in book.values() {
      if not book.is_off_scale_at(number)
          and off_scale.numbers.has(value)
          and books.find_where(other => other.is_off_scale(value)) is some(off_scale_in) {
        fail MixedScale<T> { value, off_scale_in, on_scale_in }
      }
    }
  }
}

fn scales_of<T: Key + Copy + Owned>(books: [Book<T>]) -> List<Book<T>> {
  claim result.size == books.size and every at, scale in result { scale.is_scale_of(books[at]) }
  claim if every book in books { book.is_all_on_scale() } { identical(result[..], books) }

  books.map(book => book.scale())
}

// The book without its off-scale values.
fn Book.scale(self) -> Book<T> {
  claim result.is_scale_of(self)
  claim if @is_all_on_scale() { identical(result, self) }

  if not @has_off_scale() { return self }
  prove @is_off_scale(@values()[@listing.is_off_scale.size - 1])

  var scale = Draft<T>.empty(@order, @growth)
  for number, value in @values() {
    invariant scale.is_off_scale.is_empty()
    invariant every each: T {
      scale.book().has(each) == (@is_on_scale(each) and @number_of(each) is some(n) and n < number)
    }

    invariant every a: T {
      every b: T {
        if scale.book().lists_before(a, b) { @lists_before(a, b) }
      }
    }

    if not @is_off_scale_at(number) { scale.include(value) }
  }

  scale.book()
}

// Takes the draft's values off the scale. Those that the book lacks are added at its end.
fn Book.with_off_scale(self, off_scale: Draft<T>) -> Book<T> {
  proved require @is_all_on_scale()
  claim result.order == @order
    and result.growth == @growth
    and @values().is_prefix_of(result.values())
  claim every value: T { result.is_off_scale(value) == off_scale.book().has(value) }
  claim result.extends_by(self, off_scale.book())

  if off_scale.values.is_empty() { return self }

  var draft = @draft()
  for at, value in off_scale.values {
    invariant draft.order == @order
      and draft.growth == @growth
      and @values().is_prefix_of(draft.values)
    invariant every each: T {
      draft.book().is_off_scale(each) == (off_scale.numbers.get(each) is some(n) and n < at)
    }

    invariant every each: T {
      draft.book().has(each) == (@has(each) or draft.book().is_off_scale(each))
    }

    invariant every a: T {
      every b: T {
        if draft.book().lists_before(a, b) and not @has(a) { off_scale.book().lists_before(a, b) }
      }
    }

    draft.include(value)
    draft.take_off_scale(value)
  }

  draft.book()
}

// Whether this book lists the first one's values, and then those of the second that it lacked.
spec fn Book.extends_by(self, first: Book<T>, second: Book<T>) -> Bool {
  (every value: T { @has(value) == (first.has(value) or second.has(value)) }) and every a: T {
    every b: T {
      @lists_before(a, b)
        == if first.has(b) {
          first.lists_before(a, b)
        } else {
          second.has(b) and (first.has(a) or second.lists_before(a, b))
        }
    }
  }
}

// Whether this book has just the other's on-scale values, in the same sequence.
pub spec fn Book.is_scale_of(self, other: Book<T>) -> Bool {
  @is_all_on_scale()
    and (every value: T { @has(value) == other.is_on_scale(value) })
    and every a: T {
      every b: T { @lists_before(a, b) == other.ranks_below(a, b) }
    }
}

pub spec fn disagree_on_off_scale<T: Key + Copy + Owned>(books: [Book<T>]) -> Bool {
  any value: T {
    books.any(book => book.is_off_scale(value)) and any book in books { book.is_on_scale(value) }
  }
}

pub spec fn MixedScale.is_real<T: Key + Copy + Owned>(self, books: [Book<T>]) -> Bool {
  books.get(@off_scale_in) is some(off)
    and off.is_off_scale(@value)
    and books.get(@on_scale_in) is some(on)
    and on.is_on_scale(@value)
}

// Whether each of the books' values is off-scale in this book just if it is in its own.
pub spec fn Book.keeps_off_scale_of(self, books: [Book<T>]) -> Bool {
  every book in books {
    every value: T {
      if book.has(value) { @is_off_scale(value) == book.is_off_scale(value) }
    }
  }
}

// Whether only off-scale values follow an off-scale one, and those are listed as they first appear.
pub spec fn Book.lists_off_scale_last(self, books: [Book<T>]) -> Bool {
  every a: T {
    every b: T {
      if @lists_before(a, b) and @is_off_scale(a) {
        @is_off_scale(b) and appears_before(a, b, books)
      }
    }
  }
}

spec fn Book.follows_first_appearance(self, books: [Book<T>]) -> Bool {
  every a: T {
    every b: T {
      if @lists_before(a, b) { appears_before(a, b, books) }
    }
  }
}

// Whether, wherever `later` is off-scale, `first` has already appeared in that book or an earlier
// one.
pub spec fn appears_before<T: Key + Copy + Owned>(first: T, later: T, books: [Book<T>]) -> Bool {
  every at, book in books {
    if book.is_off_scale(later) {
      book.lists_before(first, later) or any done in 0..at { books[done].has(first) }
    }
  }
}

// Values that are added after all of the scales' don't cut in ahead of any.
proof fn extending_cuts_in_nowhere<T: Key + Copy + Owned>(
  united: Book<T>,
  scale: Book<T>,
  added: Book<T>,
  scales: [Book<T>],
) {
  require united.extends_by(scale, added) and scale.has_just_values_of(scales)
  require scale.cuts_in_only_as_needed(scales)

  claim united.cuts_in_only_as_needed(scales)

  prove every at, book in scales {
    every number in 0..book.size() {
      every value: T {
        if united.cuts_in(value, scales, at, number) { scale.cuts_in(value, scales, at, number) }
      }
    }
  }
}
