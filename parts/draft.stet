part of codebook

// A book that's still being filled. A server's request, a task or JavaScript copies a Frozen value
// each time that it's changed, so a book's contents are only frozen once they're complete.
type Draft<T: Key + Copy + Owned> {
  values: List<T>,
  numbers: Map<T, Int>,
  is_off_scale: List<Bool>,
  order: Order,
  growth: Growth,
}
  claim are_numbered(@values, @numbers)
  claim ends_at_last_off_scale(@is_off_scale, @values.size)

fn Draft.empty(order: Order, growth: Growth) -> Draft<T> {
  Draft { values: List<T>(), numbers: Map<T, Int>(), is_off_scale: List<Bool>(), order, growth }
}

fn Book.draft(self) -> Draft<T> {
  Draft {
    values: @listing.values,
    numbers: @numbers.value,
    is_off_scale: @listing.is_off_scale,
    order: @order,
    growth: @growth,
  }
}

fn Draft.book(take self) -> Book<T> {
  Book {
    listing: Frozen.of(Listing { values: @values, is_off_scale: @is_off_scale }),
    numbers: Frozen.of(@numbers),
    order: @order,
    growth: @growth,
  }
}

fn Draft.reserve(edit self, count: Size) {
  @values.reserve(count)
  @numbers.reserve(count)
}

// Gives a new value the next number, even if the book is to be closed. One that's already there is
// left as it is.
fn Draft.include(edit self, value: T, is_off_scale: Bool = false) {
  spec is_new = not (old @values).has(value)

  claim @values == if is_new { old @values + [value] } else { old @values }
  claim @order == old @order and @growth == old @growth
  claim if is_new and is_off_scale {
    every number: Int {
      @book().is_off_scale_at(number)
        == ((old self).book().is_off_scale_at(number) or number == (old @values).size)
    }
  } else {
    @is_off_scale == old @is_off_scale
  }

  if @numbers.has(value) { return }

  number = @values.size
  @numbers[value] = number
  @values.push(value)
  if is_off_scale {
    @is_off_scale.grow_to(number, false)
    @is_off_scale.push(true)
  }
}

// Takes one of the draft's values off the scale.
fn Draft.take_off_scale(edit self, value: T) {
  proved require @book().has(value)
  claim identical(self, Draft { ..old self, is_off_scale: @is_off_scale })
  claim every each: T {
    @book().is_off_scale(each) == ((old self).book().is_off_scale(each) or each == value)
  }

  number = @numbers[value]
  @is_off_scale.grow_to(number + 1, false)
  @is_off_scale[number] = true
}

// Closes a book that lacks a value of the one it was made from, if taking that value back would
// change its meaning. An ordered book would put it at the top, above those that it used to rank
// below, and any book would put an off-scale value on the scale.
fn Draft.close_if_lacking(edit self, source: Book<T>) {
  if @growth == :open
      and source.values().any(
        value => (@order == :ordered or source.is_off_scale(value)) and not @numbers.has(value)
      ) {
    @growth = :closed
  }
}
