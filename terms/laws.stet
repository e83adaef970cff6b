// The terms that the laws in proved.stet are written in, besides those of the package itself.

part of proved

// Whether each value that both books have is off-scale in both or in neither.
pub spec fn agree_on_off_scale(a: Book<Text>, b: Book<Text>) -> Bool {
  every value: Text {
    if a.has(value) and b.has(value) { a.is_off_scale(value) == b.is_off_scale(value) }
  }
}

// Whether `later` ranks some two values the other way round from `earlier`.
pub spec fn contradicts(later: Book<Text>, earlier: Book<Text>) -> Bool {
  later.order == :ordered and any a: Text {
    any b: Text { earlier.ranks_below(a, b) and later.ranks_below(b, a) }
  }
}

// Whether `whole` lists just the books' values, with the same ones off-scale, in an order that
// suits them all.
pub spec fn allow(books: [Book<Text>], whole: Book<Text>) -> Bool {
  whole.has_just_values_of(books)
    and whole.keeps_off_scale_of(books)
    and every book in books { whole.respects(book) }
}

// Whether two books list the same values alike, apart from where they put the off-scale ones.
pub spec fn have_same_scale(a: Book<Text>, b: Book<Text>) -> Bool {
  (every value: Text { a.has(value) == b.has(value) })
    and a.has_same_off_scale(b)
    and a.respects(b)
    and b.respects(a)
}

pub spec fn reverses_any_rows(before: Column<Text>, after: Column<Text>) -> Bool {
  any i in 0..before.size() {
    any j in 0..before.size() {
      row_ranks_below(before, i, j) and row_ranks_below(after, j, i)
    }
  }
}

pub spec fn row_ranks_below(column: Column<Text>, i: Int, j: Int) -> Bool {
  0 <= i < column.size()
    and 0 <= j < column.size()
    and column.value(i) is some(a)
    and column.value(j) is some(b)
    and column.book().ranks_below(a, b)
}

pub spec fn lumps_only_into(lumping: Recoding<Text>, into: Text) -> Bool {
  every value in lumping.source.values() {
    lumping.becomes(value) == value or lumping.becomes(value) == into
  }
}

pub spec fn merges_only_neighbors(lumping: Recoding<Text>) -> Bool {
  values = lumping.source.values()
  every high in 0..values.size {
    every middle in 0..high {
      every low in 0..middle {
        if lumping.becomes(values[low]) == lumping.becomes(values[high])
            and lumping.target.is_on_scale(lumping.becomes(values[high]))
            and lumping.source.ranks_below(values[low], values[middle])
            and lumping.source.ranks_below(values[middle], values[high]) {
          lumping.becomes(values[middle]) == lumping.becomes(values[high])
        }
      }
    }
  }
}
