part of codebook

type Lump<T: Key + Copy + Owned> { values: Set<T>, into: T }

fn Lump.applied_to(self, value: T) -> T {
  if @values.has(value) { @into } else { value }
}

// Makes a book in which the given values are all replaced by `into`. If the book already has that
// value, it stays on or off the scale, and a new one is off-scale if any of the given values is. It
// takes the place of the first value that ends up in it from its own side of the scale.
//
// An ordered book stays ordered if the lump is off-scale, or its on-scale values are neighbors on
// the scale. Otherwise the lump would be both above and below some value, so the new book is
// unordered. A book is closed if it loses an off-scale value, or stays ordered and loses any, even
// by renaming it.
pub fn Book.lump(self, values: [T], into: T) -> Recoding<T> fails UnknownValue<T> {
  claim succeeds == values.all(value => @has(value))
  claim if fails unknown { values.has(unknown.value) and not @has(unknown.value) }
  claim if succeeds { result.source == self and result.is_regrouping() }
  claim if succeeds { result.numbers_in_turn() }
  claim if succeeds {
    every value in @values() {
      result.becomes(value) == if values.has(value) { into } else { value }
    }
  }

  if values.first_where(value => not @has(value)) is some(value) { fail UnknownValue<T> { value } }
  @lumped(Lump { values: Set.of(values), into })
}

// Lumps the values that fewer than `min_count` rows use, as Book.lump does. That includes the
// unused ones, unless they're trimmed first, but never an off-scale one.
//
// If `into` is off-scale, lump before trimming. A book that has lost that name takes it as a new
// one, on the scale.
pub fn Tally.lump_rare(self, min_count: Int, into: T) -> Recoding<T> {
  claim result.source == @book() and result.is_regrouping() and result.numbers_in_turn()
  claim every value in @book().values() {
    result.becomes(value)
      == if @count(value) < min_count and not @book().is_off_scale(value) { into } else { value }
  }

  rare =
    @owner.values().filter(value => @count(value) < min_count and not @owner.is_off_scale(value))
  @owner.lumped(Lump { values: Set.of(rare), into })
}

fn Book.lumped(self, lump: Lump<T>) -> Recoding<T> {
  claim result.source == self and result.is_regrouping() and result.numbers_in_turn()
  claim every value: T { result.becomes(value) == lump.applied_to(value) }

  is_lump_off_scale = if @has(lump.into) {
    @is_off_scale(lump.into)
  } else {
    @values().any(value => @is_off_scale(value) and lump.values.has(value))
  }

  var target = Draft<T>.empty(:unordered, @growth), table = List<Int?>()
  var keeps_ranks = true, last_rank = 0
  for at, value in @values() {
    invariant target.order == :unordered and target.growth == @growth and table.size == at
    invariant @is_placed(table, lump, is_lump_off_scale, target.book()) and is_in_turn(table)
    invariant keeps_ranks == @has_rising_ranks(table)
    invariant if keeps_ranks { @is_top_rank(last_rank, table) }

    new = lump.applied_to(value)
    if @is_marked(at) != is_lump_off_scale and new == lump.into {
      // It changes sides, so it has no say in where the lump goes. Its entry is filled in below.
      table.push(none)
      continue
    }

    number = target.numbers.get(new) else target.listed.size
    table.push(number)
    target.include(new)
    if @is_marked(at) {
      target.mark(new)
    } else {
      if number < last_rank { keeps_ranks = false }
      last_rank = number
    }
  }

  if keeps_ranks { target.order = @order }
  target.close_if_lacking(self)
  book = target.book()
  place = book.number_of(lump.into)
  spec placed = table
  for at in 0..table.size {
    invariant table.size == placed.size and every number, entry in table {
      entry == if number < at and placed[number] is none { place } else { placed[number] }
    }

    if table[at] is none { table[at] = place }
  }

  proof every_value_has_a_place(self, placed, lump, is_lump_off_scale, book)
  lumping = Recoding { source: self, target: book, table, change: :lumping(lump) }
  proof regroups(lumping, placed, lump, is_lump_off_scale)
  lumping
}

// Whether the target has just the values that the source's become, each on the right side of the
// scale, is closed just as needed, and is ordered exactly when the new codes agree with the
// source's order.
pub spec fn Recoding.is_regrouping(self) -> Bool {
  (every value in @source.values() { @target.has(@becomes(value)) })
    and (every new in @target.values() {
      any value in @source.values() { @becomes(value) == new }
    })
    and @marks_as_needed()
    and @closes_as_needed()
    and (@target.order == :ordered) == (@source.order == :ordered and @keeps_ranks())
}

// Whether a value that both books have is off-scale in both or in neither, and a new one is
// off-scale just if some off-scale value becomes it.
pub spec fn Recoding.marks_as_needed(self) -> Bool {
  every new in @target.values() {
    @target.is_off_scale(new)
      == if @source.has(new) {
        @source.is_off_scale(new)
      } else {
        any value in @source.values() { @becomes(value) == new and @source.is_off_scale(value) }
      }
  }
}

// Whether no two codes change places, of those that are on the scale both before and after.
pub spec fn Recoding.keeps_ranks(self) -> Bool {
  every high in 0..@table.size {
    every low in 0..high {
      if @stays_on_scale(low)
          and @stays_on_scale(high)
          and @table[low] is some(new_low)
          and @table[high] is some(new_high) {
        new_low <= new_high
      }
    }
  }
}

// Whether the table uses each new number only after all the lower ones, leaving out the values that
// change sides. That puts a lump in the place of the first value that ends up in it from its own
// side, and leaves the others in their sequence.
pub spec fn Recoding.numbers_in_turn(self) -> Bool {
  every number, entry in @table {
    entry is some(new)
      and if @keeps_side(number) {
        every lower in 0..new {
          any earlier in 0..number { @keeps_side(earlier) and @table[earlier] == some(lower) }
        }
      }
  }
}

// Whether the source's value with this number is off-scale just if what it becomes is.
pub spec fn Recoding.keeps_side(self, number: Int) -> Bool {
  @source.values().get(number) is some(value)
    and @source.is_off_scale(value) == @target.is_off_scale(@becomes(value))
}

pub spec fn Recoding.stays_on_scale(self, number: Int) -> Bool {
  @keeps_side(number) and not @source.is_off_scale(@source.values()[number])
}
