// The basic terms that claims about a book are written in.

part of codebook

// Whether the book has both values, and lists the first before the second.
pub spec fn Book.lists_before(self, first: T, second: T) -> Bool {
  @numbers.get(first) is some(a) and @numbers.get(second) is some(b) and a < b
}

pub spec fn Book.is_on_scale(self, value: T) -> Bool { @has(value) and not @is_off_scale(value) }

pub spec fn Book.is_all_on_scale(self) -> Bool {
  every value: T { not @is_off_scale(value) }
}

// Whether both values are on the book's scale, and it lists the first before the second.
pub spec fn Book.ranks_below(self, lower: T, higher: T) -> Bool {
  @lists_before(lower, higher) and not @is_off_scale(lower) and not @is_off_scale(higher)
}

pub spec fn Book.ranks_as(self, a: T, b: T, comparison: Comparison) -> Bool {
  match comparison {
    :lower => @ranks_below(a, b)
    :same => a == b and @is_on_scale(a)
    :higher => @ranks_below(b, a)
  }
}

pub spec fn Book.accepts(self, value: T?) -> Bool {
  if value is some(present) { @growth == :open or @values().has(present) } else { true }
}

pub spec fn Book.has_same_off_scale(self, other: Book<T>) -> Bool {
  every value: T { @is_off_scale(value) == other.is_off_scale(value) }
}

// Whether this is the earlier book, apart from on-scale values that were added at its end if it's
// open.
pub spec fn Book.grew_from(self, earlier: Book<T>) -> Bool {
  @order == earlier.order
    and @growth == earlier.growth
    and @has_same_off_scale(earlier)
    and earlier.values().is_prefix_of(@values())
    and (@growth == :open or @size() == earlier.size())
}

// Whether this book ranks all of the other's on-scale values in the same order.
pub spec fn Book.respects(self, other: Book<T>) -> Bool {
  every low: T {
    every high: T {
      if other.ranks_below(low, high) { @ranks_below(low, high) }
    }
  }
}

pub spec fn Book.is_reversed_by(self, other: Book<T>) -> Bool {
  any a: T {
    any b: T { @ranks_below(a, b) and other.ranks_below(b, a) }
  }
}

pub spec fn Book.disagrees_on(self, value: T, other: Book<T>) -> Bool {
  @has(value) and other.has(value) and @is_off_scale(value) != other.is_off_scale(value)
}
