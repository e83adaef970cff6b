part of codebook

// In an ordered book, a value with a lower code ranks lower.
pub type Order = ordered | unordered

// Whether a book takes values that it doesn't have yet.
pub type Growth = open | closed

// A list of distinct values, each of which has its position as its code number. The contents are
// shared, so a column or a code can carry its book without copying it.
pub type Book<T: Key + Copy + Owned> {
  listing: Frozen<Listing<T>>,
  numbers: Frozen<Map<T, Int>>,
  pub readonly order: Order,
  pub readonly growth: Growth,
}
  claim are_numbered(@listing.values, @numbers.value)
  claim ends_at_last_off_scale(@listing.is_off_scale, @listing.values.size)

// `is_off_scale` has a flag for each number, and ends at the last value that's off-scale. It's
// shared along with the values, since a third pointer in a book, or a Set, makes comparing single
// codes several times slower.
data Listing<T: Owned> { values: List<T>, is_off_scale: List<Bool> }

// What makes two books the same. The map is left out, since it follows from the list.
//
// `==` on a bare Frozen value reads all of it, but on a record it sees at once that the value is
// shared. That keeps comparing two codes cheap, however large their book is.
data Identity<T: Owned> { order: Order, growth: Growth, listing: Frozen<Listing<T>> }

fn Book.identity(self) -> Identity<T> {
  Identity { order: @order, growth: @growth, listing: @listing }
}

Book<T> is Equal {
  fn equals(self, other: Self) -> Bool { @identity() == other.identity() }
}

pub data RepeatedValue<T: Owned> { value: T }
pub data UnknownValue<T: Owned> { value: T }

pub RepeatedValue<T: Shown + Owned> is Shown {
  fn text(self) -> Text { "{shown(@value)} is listed twice" }
}

pub UnknownValue<T: Shown + Owned> is Shown {
  fn text(self) -> Text { "{shown(@value)} isn't in the code book" }
}

// Numbers the values from 0, in the order given. A repeat is refused, since skipping it would shift
// the codes of all the values after it.
pub fn Book.new(values: [T], order: Order, growth: Growth) -> Book<T> fails RepeatedValue<T> {
  claim succeeds == values.all_distinct(value => value)
  claim if fails repeated {
    any at, value in values { value == repeated.value and values[..at].has(value) }
  }

  claim if succeeds { result.values() == values and result.order == order }
  claim if succeeds { result.growth == growth and result.is_all_on_scale() }

  var draft = Draft<T>.empty(order, growth)
  for at, value in values {
    invariant draft.values == values[..at] and draft.order == order and draft.growth == growth

    if draft.numbers.has(value) { fail RepeatedValue<T> { value } }
    draft.include(value)
  }

  draft.book()
}

// Makes a book in which some of the values, such as "refused", are off-scale. They have codes like
// the others, but no rank. This is apart from `new` so that its callers have no new failure to
// handle.
pub fn Book.new_with_off_scale(values: [T], order: Order, growth: Growth, off_scale: [T]) -> Book<T>
    fails RepeatedValue<T> | UnknownValue<T> {
  claim succeeds
    == (values.all_distinct(value => value) and off_scale.all(value => values.has(value)))
  claim (fails RepeatedValue) == not values.all_distinct(value => value)
  claim if fails RepeatedValue(repeated) {
    any at, value in values { value == repeated.value and values[..at].has(value) }
  }

  claim if fails UnknownValue(unknown) {
    off_scale.has(unknown.value) and not values.has(unknown.value)
  }

  claim if succeeds { result.values() == values and result.order == order }
  claim if succeeds { result.growth == growth }
  claim if succeeds {
    every value: T { result.is_off_scale(value) == off_scale.has(value) }
  }

  var draft = Book<T>.new(values, order, growth).draft()
  for value in off_scale {
    if not draft.numbers.has(value) { fail UnknownValue<T> { value } }
    draft.take_off_scale(value)
  }

  draft.book()
}

pub fn Book.empty(order: Order, growth: Growth) -> Book<T> {
  claim result.size() == 0 and result.order == order and result.growth == growth

  Draft<T>.empty(order, growth).book()
}

pub fn Book.size(self) -> Size { @listing.values.size }

// The values, in the order of their codes.
pub fn Book.values(self) -> [T] { @listing.values }

pub fn Book.has(self, value: T) -> Bool {
  claim result == @values().has(value)

  @numbers.has(value)
}

// This is false for a value that the book lacks.
pub fn Book.is_off_scale(self, value: T) -> Bool {
  claim if result { @has(value) }

  // The first test saves most books from looking the value up.
  @has_off_scale() and @number_of(value) is some(number) and @is_off_scale_at(number)
}

// The off-scale values, in the order of their codes.
pub fn Book.off_scale_values(self) -> List<T> {
  claim every value: T { result.has(value) == @is_off_scale(value) }
  claim every later in 0..result.size {
    every earlier in 0..later { @lists_before(result[earlier], result[later]) }
  }

  @values().filter(value => @is_off_scale(value))
}

// Gives a new value the next code. It's on-scale, so in an ordered book it ranks highest. A value
// that's already there changes nothing, even in a closed book.
pub fn Book.add(edit self, value: T) fails UnknownValue<T> {
  claim fails == (@growth == :closed and not (old self).has(value))
  claim if fails unknown { unknown.value == value }
  claim @values()
    == if fails or (old self).has(value) {
      (old self).values()
    } else {
      (old self).values() + [value]
    }

  claim @order == old @order and @growth == old @growth and @has_same_off_scale(old self)

  if @has(value) { return }
  if @growth == :closed { fail UnknownValue<T> { value } }
  number = @size()
  @numbers.edit_value(numbers => { numbers[value] = number })
  @listing.edit_value(listing => listing.values.push(value))
}

fn Book.number_of(self, value: T) -> Int? {
  claim (result is not none) == @has(value)
  claim if result is some(number) { 0 <= number < @size() and @values()[number] == value }

  try @numbers.get(value)
}

fn Book.has_off_scale(self) -> Bool { not @listing.is_off_scale.is_empty() }

fn Book.is_off_scale_at(self, number: Int) -> Bool { @listing.is_off_scale.get(number) == true }
