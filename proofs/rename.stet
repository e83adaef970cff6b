// The terms that Book.rename's claims are written in, and the lemma that ties them to its checks.

part of codebook

pub spec fn Book.is_reversed_by(self, other: Book<T>) -> Bool {
  any a: T {
    any b: T { @ranks_below(a, b) and other.ranks_below(b, a) }
  }
}

pub spec fn Book.disagrees_on(self, value: T, other: Book<T>) -> Bool {
  @has(value) and other.has(value) and @is_off_scale(value) != other.is_off_scale(value)
}

// Whether each value keeps its number and stays on or off the scale, in a book that's just as
// ordered.
pub spec fn Recoding.keeps_codes(self) -> Bool {
  @target.size() == @source.size()
    and @target.order == @source.order
    and every number, value in @source.values() {
      @table[number] == some(number)
        and @target.values()[number] == @becomes(value)
        and @target.is_off_scale(@becomes(value)) == @source.is_off_scale(value)
    }
}

pub spec fn new_name<T: Key + Copy + Owned>(value: T, pairs: [(T, T)]) -> T {
  if pairs.find_where(pair => pair.0 == value) is some(at) { pairs[at].1 } else { value }
}

pub spec fn is_in_two<T: Key + Copy + Owned>(value: T, pairs: [(T, T)]) -> Bool {
  any later in 0..pairs.size {
    pairs[later].0 == value and any earlier in 0..later { pairs[earlier].0 == value }
  }
}

pub spec fn Book.merges_into(self, name: T, pairs: [(T, T)]) -> Bool {
  any a in @values() {
    any b in @values() {
      a != b and new_name(a, pairs) == name and new_name(b, pairs) == name
    }
  }
}

pub spec fn Book.merges_any(self, pairs: [(T, T)]) -> Bool {
  any value in @values() { @merges_into(new_name(value, pairs), pairs) }
}

// Whether the book has this name, and the pairs would move it on or off the scale.
pub spec fn Book.switches(self, name: T, pairs: [(T, T)]) -> Bool {
  @has(name) and any value in @values() {
    new_name(value, pairs) == name and @is_off_scale(value) != @is_off_scale(name)
  }
}

pub spec fn Book.switches_any(self, pairs: [(T, T)]) -> Bool {
  any name in @values() { @switches(name, pairs) }
}

// Whether the book ranks these names one way, and the values that would get them the other way.
pub spec fn Book.reverses(self, lower: T, higher: T, pairs: [(T, T)]) -> Bool {
  @order == :ordered and @ranks_below(lower, higher) and any a in @values() {
    any b in @values() {
      @ranks_below(a, b) and new_name(a, pairs) == higher and new_name(b, pairs) == lower
    }
  }
}

pub spec fn Book.reverses_any(self, pairs: [(T, T)]) -> Bool {
  any lower in @values() {
    any higher in @values() { @reverses(lower, higher, pairs) }
  }
}

// Comparing the new book with the old one finds just the faults that the pairs have.
proof fn faults_show_in_target<T: Key + Copy + Owned>(
  source: Book<T>,
  pairs: [(T, T)],
  target: Book<T>,
) {
  require target.size() == source.size()
    and target.listing.is_off_scale == source.listing.is_off_scale
  require every number, value in source.values() {
    target.values()[number] == new_name(value, pairs)
  }

  claim every name: T {
    source.switches(name, pairs) == source.disagrees_on(name, target)
  }

  claim every lower: T {
    every higher: T {
      source.reverses(lower, higher, pairs)
        == (source.order == :ordered
          and source.ranks_below(lower, higher)
          and target.ranks_below(higher, lower))
    }
  }

  prove every name: T {
    if target.number_of(name) is some(number) { new_name(source.values()[number], pairs) == name }
  }
}
