// What can be done with two columns of the same book. Each call checks the books once, and then
// works on bare numbers.

part of codebook

pub data DifferentSizes { left: Size, right: Size }

pub DifferentSizes is Shown {
  fn text(self) -> Text { "one column has {@left} rows, and the other has {@right}" }
}

// Adds the other column's rows after these. If the books differ, nothing changes.
pub fn Column.append(edit self, other: Column<T>) fails DifferentBooks {
  spec start = (old self).size()

  claim fails == ((old self).book() != other.book())
  claim @book() == (old self).book()
  claim @size() == start + if succeeds { other.size() } else { 0 }
  claim every row in 0..start { @value(row) == (old self).value(row) }
  claim if succeeds {
    every row in 0..other.size() { @value(start + row) == other.value(row) }
  }

  @book.check_same(other.book)
  for row in 0..other.size() {
    invariant @rows.size() == start + row
    invariant every at in 0..@rows.size() {
      @rows.get(at) == if at < start { (old self).rows.get(at) } else { other.rows.get(at - start) }
    }

    @rows.push(other.rows.get(row))
  }
}

// Says for each row whether the columns have the same value. It's none where either is missing.
pub fn Column.matches(self, other: Column<T>) -> List<Bool?> fails DifferentBooks | DifferentSizes {
  claim succeeds == (@book() == other.book() and @size() == other.size())
  claim (fails DifferentBooks) == (@book() != other.book())
  claim if fails DifferentSizes(sizes) {
    sizes.left == @size() and sizes.right == other.size() and @size() != other.size()
  }

  claim if succeeds {
    result.size == @size() and every row, answer in result {
      if @value(row) is some(a) and other.value(row) is some(b) {
        answer == some(a == b)
      } else {
        answer is none
      }
    }
  }

  @check_lined_up(other)
  List.filled_by(@size(), row => (try @rows.get(row)) == (try other.rows.get(row)))
}

// Says for each row how this column's value ranks against the other's. It's none where either is
// missing or off-scale.
pub fn Column.compare(self, other: Column<T>) -> List<Comparison?>
    fails DifferentBooks | DifferentSizes | NoOrder {
  claim succeeds
    == (@book() == other.book() and @size() == other.size() and @book().order == :ordered)
  claim (fails DifferentBooks) == (@book() != other.book())
  claim if fails DifferentSizes(sizes) {
    sizes.left == @size() and sizes.right == other.size() and @size() != other.size()
  }

  claim if fails NoOrder { @book().order == :unordered }
  claim if succeeds {
    result.size == @size() and every row, answer in result {
      if @value(row) is some(a)
          and other.value(row) is some(b)
          and @book().is_on_scale(a)
          and @book().is_on_scale(b) {
        answer is some(comparison) and @book().ranks_as(a, b, comparison)
      } else {
        answer is none
      }
    }
  }

  @check_lined_up(other)
  @book.check_ordered()
  has_off_scale = @book.has_off_scale()
  List.filled_by(@size(), row => {
    left = try @rows.get(row)
    right = try other.rows.get(row)
    if has_off_scale and (@book.is_off_scale_at(left) or @book.is_off_scale_at(right)) {
      return none
    }

    compare_numbers(left, right)
  })
}

fn Column.check_lined_up(self, other: Column<T>) fails DifferentBooks | DifferentSizes {
  @book.check_same(other.book)
  if @size() != other.size() { fail DifferentSizes { left: @size(), right: other.size() } }
}
