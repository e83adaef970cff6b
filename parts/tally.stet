part of codebook

// How often each value of a book is used. Columns that share a book can be counted one at a time,
// so that a single recoding suits them all.
pub type Tally<T: Key + Copy + Owned> { book: Book<T>, counts: List<Int> }
  claim @counts.size == @book.size() and every count in @counts { count >= 0 }

pub fn Tally.new(book: Book<T>) -> Tally<T> {
  claim result.book() == book and every value: T { result.count(value) == 0 }

  Tally { book, counts: List.filled(book.size(), 0) }
}

pub fn Column.tally(self) -> Tally<T> {
  claim result.book() == @book()
  claim every value in @book().values() { result.count(value) == @rows_with(value) }

  var tally = Tally<T>.new(@book)
  tally.add(self) catch _ { panic("the tally was made for this column's book") }
  tally
}

pub fn Tally.book(self) -> Book<T> { @book }

// The number of rows that have this value.
pub fn Tally.count(self, value: T) -> Int {
  claim if not @book().has(value) { result == 0 }

  if @book.number_of(value) is some(number) { @counts[number] } else { 0 }
}

// Counts a column's rows too, apart from the missing ones.
pub fn Tally.add(edit self, column: Column<T>) fails DifferentBooks {
  claim fails == (@book() != column.book())
  claim @book() == (old self).book()
  claim every value in @book().values() {
    @count(value) == (old self).count(value) + if succeeds { column.rows_with(value) } else { 0 }
  }

  @book.check_same(column.book)
  for row in 0..column.size() {
    invariant every number, value in @book.values() {
      @counts[number]
        == (old self).counts[number] + range_list(0, row).count(done => column.value(done) == value)
    }

    if column.rows.get(row) is some(number) { @counts[number] += 1 }
  }
}

// Makes a book without the values that no row uses. The rest stay in their order. A book is closed
// if it loses an off-scale value, or is ordered and loses any.
pub fn Tally.trim(self) -> Recoding<T> {
  claim result.source == @book() and result.changes_no_value() and result.keeps_code_sequence()
  claim result.target.order == @book().order and result.closes_as_needed()
  claim every value: T { result.target.has(value) == (@count(value) > 0) }
  claim every value: T {
    result.target.is_off_scale(value) == (@count(value) > 0 and @book().is_off_scale(value))
  }

  var target = Draft<T>.empty(@book.order, @book.growth)
  for number, value in @book.values() {
    invariant target.order == @book.order and target.growth == @book.growth
    invariant every each: T {
      target.book().has(each)
        == (@count(each) > 0 and @book.number_of(each) is some(n) and n < number)
    }

    invariant every a: T {
      every b: T {
        if target.book().lists_before(a, b) { @book.lists_before(a, b) }
      }
    }

    invariant every each: T {
      target.book().is_off_scale(each) == (target.book().has(each) and @book.is_off_scale(each))
    }

    if @counts[number] > 0 { target.include(value, @book.is_off_scale_at(number)) }
  }

  target.close_if_lacking(@book)
  @book.recoding_to(target.book())
}
