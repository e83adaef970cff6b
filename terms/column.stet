// The terms that claims about a column are written in.

part of codebook

pub spec fn Column.holds(self, values: [T?]) -> Bool {
  @size() == values.size and every row, value in values { @value(row) == value }
}

pub spec fn Column.rows_with(self, value: T) -> Int {
  range_list(0, @size()).count(row => @value(row) == value)
}

// Whether the codes from `first` on are all in use, and were given out as the rows needed them.
pub spec fn Column.numbered_as_needed_from(self, first: Size) -> Bool {
  every number in first..@book().size() {
    any row in 0..@size() {
      @rows.get(row) is some(stored) and stored == number and every earlier in 0..row {
        if @rows.get(earlier) is some(other) { other < number }
      }
    }
  }
}

// The bytes that each row is stored in.
pub spec fn Column.row_size(self) -> Int { @rows.row_size() }
