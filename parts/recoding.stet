part of codebook

// Takes data from one book to another. `table` has the new number for each old one, or none for a
// value that the target doesn't have.
pub type Recoding<T: Key + Copy + Owned> {
  pub readonly source: Book<T>,
  pub readonly target: Book<T>,
  pub readonly table: List<Int?>,
  change: Change<T>,
}
  claim @table.size == @source.size()
  claim every number, value in @source.values() {
    @table[number] == @target.number_of(@becomes(value))
  }

// What a recoding does to the values themselves. A renaming has the new name for each listed one.
type Change<T: Key + Copy + Owned> = nothing | lumping(Lump<T>) | renaming(Map<T, T>)

pub data DroppedValue<T: Owned> { value: T }

pub DroppedValue<T: Shown + Owned> is Shown {
  fn text(self) -> Text {
    "{shown(@value)} is in use, but has no code in the new code book"
  }
}

// Matches up two books by their values. This is also how to reorder a book, give it an order or
// close it: make the book that you want, and recode to that.
pub fn Book.recoding_to(self, target: Book<T>) -> Recoding<T> {
  claim result.source == self and result.target == target and result.changes_no_value()

  Recoding {
    source: self,
    target,
    table: @values().map(value => target.number_of(value)),
    change: :nothing,
  }
}

// What a value is after recoding, which is itself unless it was lumped or renamed.
pub fn Recoding.becomes(self, value: T) -> T {
  match @change {
    :nothing => value
    :lumping(lump) => lump.applied_to(value)
    :renaming(names) => name_for(value, names)
  }
}

// Returns the same rows, coded by the target book. A value that the target lacks is refused, even
// if that book is open, so that all the columns which are recoded alike end up with the same book.
pub fn Recoding.apply(self, column: Column<T>) -> Column<T> fails DifferentBooks | DroppedValue<T> {
  claim succeeds
    == (column.book() == @source and every row in 0..column.size() {
      if column.value(row) is some(value) { @target.has(@becomes(value)) }
    })

  claim (fails DifferentBooks) == (column.book() != @source)
  claim if fails DroppedValue(dropped) {
    not @target.has(@becomes(dropped.value))
      and any row in 0..column.size() { column.value(row) == some(dropped.value) }
  }

  claim if succeeds { result.book() == @target and result.size() == column.size() }
  claim if succeeds {
    every row in 0..column.size() {
      if column.value(row) is some(value) {
        result.value(row) == some(@becomes(value))
      } else {
        result.value(row) is none
      }
    }
  }

  @source.check_same(column.book)
  var rows = Packed.new()
  for row in 0..column.size() {
    invariant rows.size() == row
    invariant every done in 0..row {
      if column.rows.get(done) is some(number) {
        @table[number] is some(new) and rows.get(done) is some(stored) and stored == new
      } else {
        rows.get(done) is none
      }
    }

    rows.push(if column.rows.get(row) is some(number) { @new_number(number) } else { none })
  }

  Column { book: @target, rows }
}

pub fn Recoding.apply_to_code(self, code: Code<T>) -> Code<T>
    fails DifferentBooks | DroppedValue<T> {
  claim succeeds == (code.book() == @source and @target.has(@becomes(code.value())))
  claim (fails DifferentBooks) == (code.book() != @source)
  claim if fails DroppedValue(dropped) { dropped.value == code.value() }
  claim if succeeds {
    result.book() == @target and result.value() == @becomes(code.value())
  }

  @source.check_same(code.book)
  Code { book: @target, number: @new_number(code.number) }
}

fn Recoding.new_number(self, number: Int) -> Int fails DroppedValue<T> {
  proved require 0 <= number < @source.size()

  @table[number] else fail DroppedValue<T> { value: @source.values()[number] }
}
