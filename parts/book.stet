part of codebook

// In an ordered book, a value with a lower code ranks lower.
pub type Order = ordered | unordered

// Whether a book takes values that it doesn't have yet.
pub type Growth = open | closed

// A list of distinct values, each of which has its position as its code number. The contents are
// shared, so a column or a code can carry its book without copying it.
pub type Book<T: Key + Copy + Owned> {
  listed: Frozen<List<T>>,
  numbers: Frozen<Map<T, Int>>,
  pub readonly order: Order,
  pub readonly growth: Growth,
}
  claim are_numbered(@listed.value, @numbers.value)

// What makes two books the same. The map is left out, since it follows from the list.
//
// `==` on a bare Frozen list reads all of it, but on a record it sees at once that the list is
// shared. That keeps comparing two codes cheap, however large their book is.
data Identity<T: Owned> { order: Order, growth: Growth, listed: Frozen<List<T>> }

fn Book.identity(self) -> Identity<T> {
  Identity { order: @order, growth: @growth, listed: @listed }
}

Book<T> is Equal {
  fn equals(self, other: Self) -> Bool { @identity() == other.identity() }
}

pub data RepeatedValue<T: Owned> { value: T }
pub data UnknownValue<T: Owned> { value: T }

pub RepeatedValue<T: Shown + Owned> is Shown {
  fn text(self) -> Text { "{@value} is listed twice" }
}

pub UnknownValue<T: Shown + Owned> is Shown {
  fn text(self) -> Text { "{@value} isn't in the code book" }
}

// Numbers the values from 0, in the order given. A repeat is refused, since skipping it would shift
// the codes of all the values after it.
pub fn Book.new(values: [T], order: Order, growth: Growth) -> Book<T> fails RepeatedValue<T> {
  claim succeeds == values.all_distinct(value => value)
  claim if fails repeated {
    any at, value in values { value == repeated.value and values[..at].has(value) }
  }

  claim if succeeds { result.values() == values and result.order == order }
  claim if succeeds { result.growth == growth }

  var draft = Draft<T>.empty(order, growth)
  for at, value in values {
    invariant draft.listed == values[..at] and draft.order == order and draft.growth == growth

    if draft.numbers.has(value) { fail RepeatedValue<T> { value } }
    draft.include(value)
  }

  draft.book()
}

pub fn Book.empty(order: Order, growth: Growth) -> Book<T> {
  claim result.size() == 0 and result.order == order and result.growth == growth

  Draft<T>.empty(order, growth).book()
}

pub fn Book.size(self) -> Size { @listed.size }

// The values, in the order of their codes.
pub fn Book.values(self) -> [T] { @listed.value }

pub fn Book.has(self, value: T) -> Bool {
  claim result == @values().has(value)

  @numbers.has(value)
}

// Gives a new value the next code, which in an ordered book ranks it highest. A value that's
// already there changes nothing, even in a closed book.
pub fn Book.add(edit self, value: T) fails UnknownValue<T> {
  claim fails == (@growth == :closed and not (old self).has(value))
  claim if fails unknown { unknown.value == value }
  claim @values()
    == if fails or (old self).has(value) {
      (old self).values()
    } else {
      (old self).values() + [value]
    }

  claim @order == old @order and @growth == old @growth

  if @has(value) { return }
  if @growth == :closed { fail UnknownValue<T> { value } }
  number = @size()
  @numbers.edit_value(numbers => { numbers[value] = number })
  @listed.edit_value(listed => listed.push(value))
}

fn Book.number_of(self, value: T) -> Int? {
  claim (result is not none) == @has(value)
  claim if result is some(number) { 0 <= number < @size() and @values()[number] == value }

  try @numbers.get(value)
}
