part of codebook

type Lump<T: Key + Copy + Owned> { values: Set<T>, into: T }

fn Lump.applied_to(self, value: T) -> T {
  if @values.has(value) { @into } else { value }
}

// Makes a book in which the given values are all replaced by `into`, which may be new or already in
// the book. It takes the place of the first value that ends up in it.
//
// An ordered book stays ordered if those values are neighbors. Otherwise the lump would be both
// above and below some value, so the new book is unordered. A book that stays ordered and loses a
// value is closed, even if that value was only renamed.
pub fn Book.lump(self, values: [T], into: T) -> Recoding<T> fails UnknownValue<T> {
  claim succeeds == values.all(value => @has(value))
  claim if fails unknown { values.has(unknown.value) and not @has(unknown.value) }
  claim if succeeds { result.source == self and result.is_regrouping() }
  claim if succeeds { result.numbers_in_turn() }
  claim if succeeds {
    every value in @values() {
      result.becomes(value) == if values.has(value) { into } else { value }
    }
  }

  if values.first_where(value => not @has(value)) is some(value) { fail UnknownValue<T> { value } }
  @lumped(Lump { values: Set.of(values), into })
}

// Lumps the values that fewer than `min_count` rows use, as Book.lump does. That includes the
// unused ones, unless they're trimmed first.
pub fn Tally.lump_rare(self, min_count: Int, into: T) -> Recoding<T> {
  claim result.source == @book() and result.is_regrouping() and result.numbers_in_turn()
  claim every value in @book().values() {
    result.becomes(value) == if @count(value) < min_count { into } else { value }
  }

  rare = @owner.values().filter(value => @count(value) < min_count)
  @owner.lumped(Lump { values: Set.of(rare), into })
}

fn Book.lumped(self, lump: Lump<T>) -> Recoding<T> {
  claim result.source == self and result.is_regrouping() and result.numbers_in_turn()
  claim every value: T { result.becomes(value) == lump.applied_to(value) }

  var target = Draft<T>.empty(:unordered, @growth), numbers = List<Int>()
  for at, value in @values() {
    invariant target.order == :unordered and target.growth == @growth and numbers.size == at
    invariant every done, number in numbers {
      target.numbers.get(lump.applied_to(@values()[done])) == number
    }

    invariant every new in target.listed {
      any done in 0..at { lump.applied_to(@values()[done]) == new }
    }

    invariant every done, number in numbers {
      every lower in 0..number {
        any earlier in 0..done { numbers[earlier] == lower }
      }
    }

    new = lump.applied_to(value)
    numbers.push(target.numbers.get(new) else target.listed.size)
    target.include(new)
  }

  if numbers.is_sorted() { target.order = @order }
  target.close_if_lacking(self)
  Recoding { source: self, target: target.book(), table: numbers.map(number => some(number)), lump }
}

// Whether the target has just the values that the source's become, is closed just as needed, and
// keeps the source's order exactly when the new codes agree with it.
pub spec fn Recoding.is_regrouping(self) -> Bool {
  (every value in @source.values() { @target.has(@becomes(value)) })
    and (every new in @target.values() {
      any value in @source.values() { @becomes(value) == new }
    })
    and @closes_as_needed()
    and (@target.order == :ordered) == (@source.order == :ordered and @keeps_order())
}

// Whether the table uses each new number only after all the lower ones. That puts a lump in the
// place of the first value that ends up in it, and leaves the others in their sequence.
pub spec fn Recoding.numbers_in_turn(self) -> Bool {
  every number, entry in @table {
    entry is some(new) and every lower in 0..new {
      any earlier in 0..number { @table[earlier] == some(lower) }
    }
  }
}
