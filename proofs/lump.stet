// What each step of Book.lumped claims, and the lemmas that put the steps together.

part of codebook

spec fn Book.is_lump_off_scale(self, into: T, is_lumped: [Bool]) -> Bool {
  if @has(into) {
    @is_off_scale(into)
  } else {
    any number, is_in_lump in is_lumped { is_in_lump and @is_off_scale_at(number) }
  }
}

spec fn are_rising_numbers(numbers: [Int], size: Int) -> Bool {
  (every number in numbers { 0 <= number < size }) and every later in 0..numbers.size {
    every earlier in 0..later { numbers[earlier] < numbers[later] }
  }
}

spec fn has_one_lumped_at_most(kept: [Int], is_lumped: [Bool]) -> Bool {
  every later in 0..kept.size {
    every earlier in 0..later {
      not (is_lumped.get(kept[earlier]) == true and is_lumped.get(kept[later]) == true)
    }
  }
}

// Whether these are the numbers of the values that aren't lumped, and of the first lumped one
// that's on or off the scale as the lump is.
spec fn Book.are_kept(self, kept: [Int], is_lumped: [Bool], is_lump_off_scale: Bool) -> Bool {
  are_rising_numbers(kept, is_lumped.size)
    and has_one_lumped_at_most(kept, is_lumped)
    and (every number in kept {
      not is_lumped[number] or @is_off_scale_at(number) == is_lump_off_scale
    })
    and every number, is_in_lump in is_lumped {
      if not is_in_lump {
        kept.has(number)
      } else if @is_off_scale_at(number) == is_lump_off_scale {
        any first in kept { is_lumped[first] and first <= number }
      }
    }
}

spec fn is_lumping_table(table: [Int?], is_lumped: [Bool], kept: [Int]) -> Bool {
  table.size == is_lumped.size
    and (every new, number in kept { 0 <= number < table.size and table[number] == some(new) })
    and every number, entry in table {
      kept.has(number) or entry == kept.find_where(each => is_lumped[each])
    }
}

// Whether this book has a value for each of the source's kept ones, on or off the scale as that is.
spec fn Book.lists_kept(self, source: Book<T>, into: T, is_lumped: [Bool], kept: [Int]) -> Bool {
  @size() == kept.size and is_lumped.size == source.size() and every new, number in kept {
    0 <= number < source.size()
      and @values()[new] == (if is_lumped[number] { into } else { source.values()[number] })
      and @is_off_scale_at(new) == source.is_off_scale_at(number)
  }
}

spec fn Book.ranks_rise(self, table: [Int?]) -> Bool {
  every high in 0..table.size {
    every low in 0..high {
      if not @is_off_scale_at(low)
          and not @is_off_scale_at(high)
          and table[low] is some(a)
          and table[high] is some(b) {
        a <= b
      }
    }
  }
}

// Whether this is the highest number that the table gives an on-scale value, or 0 if there's none.
spec fn Book.is_top_rank(self, top: Int, table: [Int?]) -> Bool {
  (top == 0 or any at in 0..table.size { not @is_off_scale_at(at) and table[at] == some(top) })
    and every at, entry in table {
      if not @is_off_scale_at(at) and entry is some(number) { number <= top }
    }
}

// Whether these are what the steps give for this book and lump.
spec fn Book.is_lumped_by_steps(
  self,
  lump: Lump<T>,
  is_lumped: [Bool],
  kept: [Int],
  table: [Int?],
  target: Book<T>,
) -> Bool {
  is_lumped.size == @size()
    and (every number, value in @values() {
      is_lumped[number] == (lump.applied_to(value) == lump.into)
    })
    and @are_kept(kept, is_lumped, @is_lump_off_scale(lump.into, is_lumped))
    and is_lumping_table(table, is_lumped, kept)
    and target.lists_kept(self, lump.into, is_lumped, kept)
}

proof fn table_leads_to_target<T: Key + Copy + Owned>(
  source: Book<T>,
  lump: Lump<T>,
  is_lumped: [Bool],
  kept: [Int],
  table: [Int?],
  target: Book<T>,
) {
  require source.is_lumped_by_steps(lump, is_lumped, kept, table, target)

  claim every number, value in source.values() {
    table[number] is some(new) and target.number_of(lump.applied_to(value)) == some(new)
  }

  // If any value ends up in the lump, so does one that's on or off the scale as the lump is.
  prove every is_in_lump in is_lumped {
    if is_in_lump {
      any first in kept { is_lumped[first] }
    }
  }
}

proof fn regroups<T: Key + Copy + Owned>(
  lumping: Recoding<T>,
  lump: Lump<T>,
  is_lumped: [Bool],
  kept: [Int],
) {
  spec source = lumping.source
  spec is_lump_off_scale = source.is_lump_off_scale(lump.into, is_lumped)

  require every value: T { lumping.becomes(value) == lump.applied_to(value) }
  require source.is_lumped_by_steps(lump, is_lumped, kept, lumping.table, lumping.target)

  claim lumping.numbers_in_turn() and lumping.is_off_scale_as_needed()
  claim lumping.keeps_ranks_on_scale() == (is_lump_off_scale or source.ranks_rise(lumping.table))

  table_leads_to_target(source, lump, is_lumped, kept, lumping.table, lumping.target)
  prove every number, is_in_lump in is_lumped {
    lumping.stays_on_or_off_scale(number)
      == (not is_in_lump or source.is_off_scale_at(number) == is_lump_off_scale)
  }

  prove every number, entry in lumping.table {
    if lumping.stays_on_or_off_scale(number) {
      entry is some(new) and 0 <= new < kept.size and kept[new] <= number
    }
  }
}
