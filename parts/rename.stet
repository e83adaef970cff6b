part of codebook

// A name that a renaming would move on or off the scale.
pub data SwitchedSide<T: Owned> { value: T }

// Two names that a renaming would rank the other way round, given as the old book ranks them.
pub data ReversedOrder<T: Owned> { lower: T, higher: T }

pub SwitchedSide<T: Shown + Owned> is Shown {
  fn text(self) -> Text { "renaming would move {@value} on or off the scale" }
}

pub ReversedOrder<T: Shown + Owned> is Shown {
  fn text(self) -> Text {
    "{@lower} ranks below {@higher}, and renaming would turn them around"
  }
}

// Gives the first value of each pair the second as its name, all at once. Every pair speaks of the
// book as it was, so one's new name may be another's old value. Each value keeps its code, and
// stays on or off the scale. As with lumping, a book is closed if it loses an off-scale name, or is
// ordered and loses any.
//
// Like a lumped book, the new one never contradicts the old about a name that they both have. A
// renaming that would is refused.
pub fn Book.rename(self, pairs: [(T, T)]) -> Recoding<T>
    fails UnknownValue<T> | RepeatedValue<T> | SwitchedSide<T> | ReversedOrder<T> {
  if pairs.first_where(pair => not @has(pair.0)) is some(pair) {
    fail UnknownValue<T> { value: pair.0 }
  }

  names = names_from(pairs)
  target = @with_values(@values().map(value => name_for(value, names)))
  @check_sides_kept(target)
  if @order == :ordered { @check_ranks_kept(target) }

  Recoding {
    source: self,
    target,
    table: List.filled_by(@size(), number => some(number)),
    change: :renaming(names),
  }
}

fn names_from<T: Key + Copy + Owned>(pairs: [(T, T)]) -> Map<T, T> fails RepeatedValue<T> {
  var names = Map<T, T>()
  for (value, name) in pairs {
    if names.has(value) { fail RepeatedValue<T> { value } }
    names[value] = name
  }

  names
}

fn name_for<T: Key + Copy + Owned>(value: T, names: Map<T, T>) -> T {
  if names.get(value) is some(name) { name } else { value }
}

// The book with these values in the places of its own.
fn Book.with_values(self, values: [T]) -> Book<T> fails RepeatedValue<T> {
  proved require values.size == @size()

  var draft = Book<T>.new(values, @order, @growth).draft()
  draft.marks = @listing.marks
  draft.close_if_lacking(self)
  draft.book()
}

fn Book.check_sides_kept(self, target: Book<T>) fails SwitchedSide<T> {
  for number, value in @values() {
    if target.number_of(value) is some(new) and target.is_marked(new) != @is_marked(number) {
      fail SwitchedSide<T> { value }
    }
  }
}

// Going up this book's scale, the values that the target has too must have rising numbers there.
fn Book.check_ranks_kept(self, target: Book<T>) fails ReversedOrder<T> {
  var last: Int? = none
  for number, value in @values() {
    if not @is_marked(number) and target.number_of(value) is some(new) {
      if last is some(previous) and new < previous {
        fail ReversedOrder<T> { lower: target.values()[previous], higher: value }
      }

      last = new
    }
  }
}
