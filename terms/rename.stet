// The terms that claims about renaming are written in.

part of codebook

// Whether each value keeps its number and stays on or off the scale, in a book that's just as
// ordered.
pub spec fn Recoding.keeps_codes(self) -> Bool {
  @target.size() == @source.size()
    and @target.order == @source.order
    and every number, value in @source.values() {
      @table[number] == some(number)
        and @target.values()[number] == @becomes(value)
        and @target.is_off_scale(@becomes(value)) == @source.is_off_scale(value)
    }
}

pub spec fn new_name<T: Key + Copy + Owned>(value: T, pairs: [(T, T)]) -> T {
  if pairs.find_where(pair => pair.0 == value) is some(at) { pairs[at].1 } else { value }
}

pub spec fn is_in_two<T: Key + Copy + Owned>(value: T, pairs: [(T, T)]) -> Bool {
  any later in 0..pairs.size {
    pairs[later].0 == value and any earlier in 0..later { pairs[earlier].0 == value }
  }
}

pub spec fn Book.merges_into(self, name: T, pairs: [(T, T)]) -> Bool {
  any a in @values() {
    any b in @values() {
      a != b and new_name(a, pairs) == name and new_name(b, pairs) == name
    }
  }
}

pub spec fn Book.merges_any(self, pairs: [(T, T)]) -> Bool {
  any value in @values() { @merges_into(new_name(value, pairs), pairs) }
}

// Whether the book has this name, and the pairs would move it on or off the scale.
pub spec fn Book.switches(self, name: T, pairs: [(T, T)]) -> Bool {
  @has(name) and any value in @values() {
    new_name(value, pairs) == name and @is_off_scale(value) != @is_off_scale(name)
  }
}

pub spec fn Book.switches_any(self, pairs: [(T, T)]) -> Bool {
  any name in @values() { @switches(name, pairs) }
}

// Whether the book ranks these names one way, and the values that would get them the other way.
pub spec fn Book.reverses(self, lower: T, higher: T, pairs: [(T, T)]) -> Bool {
  @order == :ordered and @ranks_below(lower, higher) and any a in @values() {
    any b in @values() {
      @ranks_below(a, b) and new_name(a, pairs) == higher and new_name(b, pairs) == lower
    }
  }
}

pub spec fn Book.reverses_any(self, pairs: [(T, T)]) -> Bool {
  any lower in @values() {
    any higher in @values() { @reverses(lower, higher, pairs) }
  }
}
