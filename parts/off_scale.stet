// Sets the off-scale values of some books aside while they're united, and then puts them back.

part of codebook

// A value that's off-scale in one book and on-scale in another, which are given by their positions.
pub data MixedScale<T: Owned> { value: T, off_scale_in: Int, on_scale_in: Int }

pub MixedScale<T: Shown + Owned> is Shown {
  fn text(self) -> Text {
    "{@value} is off-scale in book {@off_scale_in}, but on-scale in book {@on_scale_in}"
  }
}

// Lists the books' off-scale values as they first appear.
fn collect_off_scale<T: Key + Copy + Owned>(books: [Book<T>]) -> Draft<T> {
  claim every value: T {
    result.book().has(value) == books.any(book => book.is_off_scale(value))
  }

  var found = Draft<T>.empty(:unordered, :closed)
  for book in books {
    if not book.has_marks() { continue }
    for number, value in book.values() {
      if book.is_marked(number) { found.include(value) }
    }
  }

  found
}

// Refuses the books if one of them has on its scale a value that's among their off-scale ones.
fn check_scales_agree<T: Key + Copy + Owned>(books: [Book<T>], off_scale: Draft<T>)
    fails MixedScale<T> {
  if off_scale.listed.is_empty() { return }

  for on_scale_in, book in books {
    for number, value in book.values() {
      if not book.is_marked(number)
          and off_scale.numbers.has(value)
          and books.find_where(other => other.is_off_scale(value)) is some(off_scale_in) {
        fail MixedScale<T> { value, off_scale_in, on_scale_in }
      }
    }
  }
}

// The book without its off-scale values.
fn Book.scale(self) -> Book<T> {
  if not @has_marks() { return self }

  var scale = Draft<T>.empty(@order, @growth)
  for number, value in @values() {
    if not @is_marked(number) { scale.include(value) }
  }

  scale.book()
}

// Takes the values off the scale. Those that the book lacks are added at its end.
fn Book.with_off_scale(take self, values: [T]) -> Book<T> {
  if values.is_empty() { return self }

  var draft = @draft()
  for value in values {
    draft.include(value)
    draft.mark(value)
  }

  draft.book()
}
