part of codebook

// Gives the first value of each pair the second as its name, all at once. Every pair speaks of the
// book as it was, so one's new name may be another's old value. Each value keeps its code, and
// stays on or off the scale. As with lumping, a book is closed if it loses an off-scale name, or is
// ordered and loses any.
pub fn Book.rename(self, pairs: [(T, T)]) -> Recoding<T> fails UnknownValue<T> | RepeatedValue<T> {
  if pairs.first_where(pair => not @has(pair.0)) is some(pair) {
    fail UnknownValue<T> { value: pair.0 }
  }

  names = names_from(pairs)
  Recoding {
    source: self,
    target: @with_values(@values().map(value => name_for(value, names))),
    table: List.filled_by(@size(), number => some(number)),
    change: :renaming(names),
  }
}

fn names_from<T: Key + Copy + Owned>(pairs: [(T, T)]) -> Map<T, T> fails RepeatedValue<T> {
  var names = Map<T, T>()
  for (value, name) in pairs {
    if names.has(value) { fail RepeatedValue<T> { value } }
    names[value] = name
  }

  names
}

fn name_for<T: Key + Copy + Owned>(value: T, names: Map<T, T>) -> T {
  if names.get(value) is some(name) { name } else { value }
}

// The book with these values in the places of its own.
fn Book.with_values(self, values: [T]) -> Book<T> fails RepeatedValue<T> {
  proved require values.size == @size()

  var draft = Book<T>.new(values, @order, @growth).draft()
  draft.marks = @listing.marks
  draft.close_if_lacking(self)
  draft.book()
}
