// The terms that Book.lumped's proof is written in. Here a table may cover just the book's first
// values, and has none for each value that changes sides.

part of codebook

// Whether the target has just what the table's values become, on the same sides of the scale.
spec fn Book.is_placed(
  self,
  table: [Int?],
  lump: Lump<T>,
  is_lump_off_scale: Bool,
  target: Book<T>,
) -> Bool {
  table.size <= @size()
    and (every at, entry in table {
      (entry is none)
        == (@is_marked(at) != is_lump_off_scale and lump.applied_to(@values()[at]) == lump.into)
    })
    and (every at, entry in table {
      if entry is some(number) {
        target.numbers.get(lump.applied_to(@values()[at])) == number
          and target.is_marked(number) == @is_marked(at)
      }
    })
    and every number in 0..target.size() {
      any at in 0..table.size { table[at] == some(number) }
    }
}

// Whether each number comes only after all the lower ones.
spec fn is_in_turn(table: [Int?]) -> Bool {
  every at, entry in table {
    if entry is some(number) {
      every lower in 0..number {
        any earlier in 0..at { table[earlier] == some(lower) }
      }
    }
  }
}

// Whether the numbers that the table gives this book's on-scale values never fall.
spec fn Book.has_rising_ranks(self, table: [Int?]) -> Bool {
  every high in 0..table.size {
    every low in 0..high {
      if not @is_marked(low)
          and not @is_marked(high)
          and table[low] is some(a)
          and table[high] is some(b) {
        a <= b
      }
    }
  }
}

// Whether this is the highest of those numbers, or 0 if there are none.
spec fn Book.is_top_rank(self, top: Int, table: [Int?]) -> Bool {
  (top == 0 or any at in 0..table.size { not @is_marked(at) and table[at] == some(top) })
    and every at, entry in table {
      if not @is_marked(at) and entry is some(number) { number <= top }
    }
}

spec fn Book.puts_off_scale(self, lump: Lump<T>) -> Bool {
  if @has(lump.into) {
    @is_off_scale(lump.into)
  } else {
    any value in @values() { @is_off_scale(value) and lump.values.has(value) }
  }
}

// If any value ends up in the lump, so does one from the lump's own side.
proof fn every_value_has_a_place<T: Key + Copy + Owned>(
  source: Book<T>,
  placed: [Int?],
  lump: Lump<T>,
  is_lump_off_scale: Bool,
  target: Book<T>,
) {
  require placed.size == source.size() and source.is_placed(placed, lump, is_lump_off_scale, target)
  require is_lump_off_scale == source.puts_off_scale(lump)

  claim every entry in placed {
    if entry is none {
      target.number_of(lump.into) is some(number) and target.is_marked(number) == is_lump_off_scale
    }
  }
}

proof fn regroups<T: Key + Copy + Owned>(
  lumping: Recoding<T>,
  placed: [Int?],
  lump: Lump<T>,
  is_lump_off_scale: Bool,
) {
  require every value: T { lumping.becomes(value) == lump.applied_to(value) }
  require placed.size == lumping.source.size()
    and lumping.source.is_placed(placed, lump, is_lump_off_scale, lumping.target)
    and is_in_turn(placed)
  require is_lump_off_scale == lumping.source.puts_off_scale(lump)

  claim lumping.numbers_in_turn() and lumping.marks_as_needed()
  claim lumping.keeps_ranks() == lumping.source.has_rising_ranks(placed)

  every_value_has_a_place(lumping.source, placed, lump, is_lump_off_scale, lumping.target)
  prove every at, entry in placed { lumping.keeps_side(at) == (entry is not none) }
  prove every at, entry in placed {
    lumping.table[at] is not none and (entry is none or entry == lumping.table[at])
  }
}
