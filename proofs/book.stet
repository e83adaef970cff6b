// What holds of a book's and a draft's private fields, and of a book that's being grown.

part of codebook

// Whether the map has just the list's values, each with its position.
spec fn are_numbered<T: Key + Copy + Owned>(values: [T], numbers: Map<T, Int>) -> Bool {
  values.size == numbers.size
    and (every number, value in values { numbers.get(value) == number })
    and every value, number in numbers { 0 <= number < values.size and values[number] == value }
}

// Whether the flags end with a true one, if there are any, and go no further than the book.
spec fn ends_at_last_off_scale(flags: [Bool], size: Int) -> Bool {
  flags.size <= size and (flags.size == 0 or flags[flags.size - 1])
}

// What Column.numbered_as_needed_from says, for values that are still to be encoded.
spec fn Book.lists_as_needed_from(self, first: Size, values: [T?]) -> Bool {
  every number in first..@size() {
    any row in 0..values.size {
      values[row] == some(@values()[number]) and every earlier in 0..row {
        if values[earlier] is some(other) { @lists_before(other, @values()[number]) }
      }
    }
  }
}

// There's just one way to store each choice of off-scale values.
internal proof fn off_scale_is_stored_one_way<T: Key + Copy + Owned>(a: Book<T>, b: Book<T>) {
  claim if a.values() == b.values() and a.has_same_off_scale(b) {
    a.listing.is_off_scale == b.listing.is_off_scale
  }

  prove every number, value in a.values() { a.is_off_scale_at(number) == a.is_off_scale(value) }
  prove every number, value in b.values() { b.is_off_scale_at(number) == b.is_off_scale(value) }
}
