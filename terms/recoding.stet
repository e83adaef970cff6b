// The terms that claims about several kinds of recoding share, including those about trimming.

part of codebook

pub spec fn Recoding.changes_no_value(self) -> Bool {
  every value: T { @becomes(value) == value }
}

// Whether no two codes change places, even if they're off-scale or the book is unordered.
pub spec fn Recoding.keeps_code_sequence(self) -> Bool {
  every high in 0..@table.size {
    every low in 0..high {
      if @table[low] is some(new_low) and @table[high] is some(new_high) { new_low <= new_high }
    }
  }
}

pub spec fn Recoding.closes_as_needed(self) -> Bool { @target.is_closed_as_needed(@source) }

// Whether this book is closed if it lacks an off-scale value of the source's, or is ordered and
// lacks any of them, and is otherwise as open or closed as the source.
pub spec fn Book.is_closed_as_needed(self, source: Book<T>) -> Bool {
  has_lost_value = any value in source.values() { not @has(value) }
  has_lost_off_scale = any value in source.values() {
    source.is_off_scale(value) and not @has(value)
  }

  must_close = has_lost_off_scale or (@order == :ordered and has_lost_value)
  @growth == if must_close { :closed } else { source.growth }
}
