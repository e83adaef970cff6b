// The terms and the lemma that the steps of Book.unite are proved with, apart from merging scales.

part of codebook

// Whether these are just the values that are off-scale in some book.
spec fn are_off_scale_in<T: Key + Copy + Owned>(values: Set<T>, books: [Book<T>]) -> Bool {
  every value: T {
    values.has(value) == books.any(book => book.is_off_scale(value))
  }
}

// Whether the set has both values, and was given the first before the second.
spec fn is_before_in<T: Key + Copy + Owned>(first: T, second: T, values: Set<T>) -> Bool {
  values.position(first) is some(a) and values.position(second) is some(b) and a < b
}

spec fn follow_first_appearance<T: Key + Copy + Owned>(values: Set<T>, books: [Book<T>]) -> Bool {
  every a: T {
    every b: T {
      if is_before_in(a, b, values) { appears_before(a, b, books) }
    }
  }
}

// Whether each of this book's values is off-scale just if it is in one of the others.
spec fn Book.has_off_scale_as_in(self, books: [Book<T>]) -> Bool {
  every number, value in @values() {
    @is_off_scale_at(number) == books.any(book => book.is_off_scale(value))
  }
}

// Whether this book lists the first one's values, and then the added ones.
spec fn Book.extends_by(self, first: Book<T>, added: Set<T>) -> Bool {
  (every value: T { @has(value) == (first.has(value) or added.has(value)) }) and every a: T {
    every b: T {
      @lists_before(a, b)
        == if first.has(b) {
          first.lists_before(a, b)
        } else {
          added.has(b) and (first.has(a) or is_before_in(a, b, added))
        }
    }
  }
}

// Values that are added after all of the scales' don't cut in ahead of any.
proof fn extending_cuts_in_nowhere<T: Key + Copy + Owned>(
  united: Book<T>,
  scale: Book<T>,
  added: Set<T>,
  scales: [Book<T>],
) {
  require united.extends_by(scale, added) and scale.has_just_values_of(scales)
  require scale.cuts_in_only_as_needed(scales)

  claim united.cuts_in_only_as_needed(scales)

  prove every at, book in scales {
    every number in 0..book.size() {
      every value: T {
        if united.cuts_in(value, scales, at, number) { scale.cuts_in(value, scales, at, number) }
      }
    }
  }
}

// Whether the target's value with this number is on the source's scale, among its first `count`
// values.
spec fn Recoding.ranks_by(self, number: Int, count: Int) -> Bool {
  0 <= number < @target.size()
    and @source.is_on_scale(@target.values()[number])
    and @source.number_of(@target.values()[number]) is some(at)
    and at < count
}
