// Unites ordered books. Only their scales are merged, and the off-scale values are listed after.

part of codebook

fn unite_ordered<T: Key + Copy + Owned>(
  books: [Book<T>],
  off_scale: Set<T>,
  growth: Growth,
) -> Union<T> fails OrderConflict<T> {
  proved require are_off_scale_in(off_scale, books) and follow_first_appearance(off_scale, books)
  proved require not disagree_on_off_scale(books)

  // A book with nothing off-scale is its own scale, so most unions needn't copy the list.
  scales: [Book<T>] = if off_scale.is_empty() { books } else { scales_of(books) }
  merged = merge_orders(scales, growth)
  united = merged.followed_by_off_scale(off_scale)
  proof extending_cuts_in_nowhere(united, merged, off_scale, scales_of(books))

  recodings = books.map(book => book.recoding_to(united))
  guesses = united.find_guesses(recodings, books)
  Union { book: united, recodings, guesses }
}

fn scales_of<T: Key + Copy + Owned>(books: [Book<T>]) -> List<Book<T>> {
  claim result.size == books.size and every at, scale in result { scale.is_scale_of(books[at]) }
  claim if every book in books { book.is_all_on_scale() } { identical(result[..], books) }

  books.map(book => book.scale())
}

// The book without its off-scale values.
fn Book.scale(self) -> Book<T> {
  claim result.is_scale_of(self)
  claim if @is_all_on_scale() { identical(result, self) }

  if not @has_off_scale() { return self }
  prove @is_off_scale(@values()[@listing.is_off_scale.size - 1])

  var scale = Draft<T>.empty(@order, @growth)
  for number, value in @values() {
    invariant scale.is_off_scale.is_empty()
    invariant every each: T {
      scale.book().has(each) == (@is_on_scale(each) and @number_of(each) is some(n) and n < number)
    }

    invariant every a: T {
      every b: T {
        if scale.book().lists_before(a, b) { @lists_before(a, b) }
      }
    }

    if not @is_off_scale_at(number) { scale.include(value) }
  }

  scale.book()
}

// The book with these values added at its end, off the scale.
fn Book.followed_by_off_scale(self, off_scale: Set<T>) -> Book<T> {
  proved require @is_all_on_scale() and every value in off_scale { not @has(value) }
  claim result.order == @order and result.growth == @growth
  claim every value: T { result.is_off_scale(value) == off_scale.has(value) }
  claim result.extends_by(self, off_scale)

  if off_scale.is_empty() { return self }

  var draft = @draft()
  for at in 0..off_scale.size {
    invariant draft.values.size == @size() + at and @values().is_prefix_of(draft.values)
    invariant every done in 0..at { draft.values[@size() + done] == off_scale.key_at(done) }

    // Just the added values are off-scale. Without this, the proof takes a long search.
    invariant every number in 0..draft.values.size {
      draft.book().is_off_scale_at(number) == (number >= @size())
    }

    draft.include(off_scale.key_at(at), is_off_scale: true)
  }

  draft.book()
}
