part of codebook

type Lump<T: Key + Copy + Owned> { values: Set<T>, into: T }

fn Lump.applied_to(self, value: T) -> T {
  if @values.has(value) { @into } else { value }
}

// Makes a book in which the given values are all replaced by `into`. If the book already has that
// value, it stays on or off the scale, and a new one is off-scale if any of the given values is. It
// takes the place of the first value that ends up in it and is on or off the scale as it is.
//
// An ordered book stays ordered if the lump is off-scale, or its on-scale values are neighbors on
// the scale. Otherwise the lump would be both above and below some value, so the new book is
// unordered. A book is closed if it loses an off-scale value, or stays ordered and loses any, even
// by renaming it.
pub fn Book.lump(self, values: [T], into: T) -> Recoding<T> fails UnknownValue<T> {
  claim succeeds == values.all(value => @has(value))
  claim if fails unknown { values.has(unknown.value) and not @has(unknown.value) }
  claim if succeeds { result.source == self and result.is_regrouping() }
  claim if succeeds { result.numbers_in_turn() }
  claim if succeeds {
    every value in @values() {
      result.becomes(value) == if values.has(value) { into } else { value }
    }
  }

  if values.first_where(value => not @has(value)) is some(value) { fail UnknownValue<T> { value } }
  @lumped(Lump { values: Set.of(values), into })
}

// Lumps the values that fewer than `min_count` rows use, as Book.lump does. That includes the
// unused ones, unless they're trimmed first, but never an off-scale one.
//
// If `into` is off-scale, lump before trimming. A book that has lost that name takes it as a new
// one, on the scale.
pub fn Tally.lump_rare(self, min_count: Int, into: T) -> Recoding<T> {
  claim result.source == @book() and result.is_regrouping() and result.numbers_in_turn()
  claim every value in @book().values() {
    result.becomes(value)
      == if @count(value) < min_count and not @book().is_off_scale(value) { into } else { value }
  }

  rare = @book.values().filter(value => @count(value) < min_count and not @book.is_off_scale(value))
  @book.lumped(Lump { values: Set.of(rare), into })
}

fn Book.lumped(self, lump: Lump<T>) -> Recoding<T> {
  claim result.source == self and result.is_regrouping() and result.numbers_in_turn()
  claim every value: T { result.becomes(value) == lump.applied_to(value) }

  // For each number, whether its value ends up in the lump.
  is_lumped = @values().map(value => lump.values.has(value) or value == lump.into)
  is_lump_off_scale = @puts_lump_off_scale(lump.into, is_lumped)
  kept = @kept_numbers(is_lumped, is_lump_off_scale)
  table = lumping_table(is_lumped, kept)

  stays_ordered = @order == :ordered and (is_lump_off_scale or @has_rising_ranks(table))
  order: Order = if stays_ordered { :ordered } else { :unordered }
  target = @lumped_book(lump.into, is_lumped, kept, order)

  lumping = Recoding { source: self, target, table, change: :lumping(lump) }
  proof regroups(lumping, lump, is_lumped, kept)
  lumping
}

// A value that the book already has stays on or off the scale. A new one is off-scale if any value
// that's put in it is.
fn Book.puts_lump_off_scale(self, into: T, is_lumped: [Bool]) -> Bool {
  claim result == @is_lump_off_scale(into, is_lumped)

  if @has(into) { return @is_off_scale(into) }

  for number, is_in_lump in is_lumped {
    if is_in_lump and @is_off_scale_at(number) { return true }
  }

  false
}

// Lists the old numbers that keep a place in the new book. Of the lumped values just one does, and
// the lump takes that place. It's the first that's on or off the scale as the lump is.
fn Book.kept_numbers(self, is_lumped: [Bool], is_lump_off_scale: Bool) -> List<Int> {
  claim @are_kept(result, is_lumped, is_lump_off_scale)

  var kept = List<Int>(), is_placed = false
  kept.reserve(is_lumped.size)
  for number, is_in_lump in is_lumped {
    invariant is_placed == any each in kept { is_lumped[each] }

    if not is_in_lump {
      kept.push(number)
    } else if not is_placed and @is_off_scale_at(number) == is_lump_off_scale {
      kept.push(number)
      is_placed = true
    }
  }

  kept
}

// A value that keeps a place has that as its new number, and any other has the lump's.
fn lumping_table(is_lumped: [Bool], kept: [Int]) -> List<Int?> {
  proved require are_rising_numbers(kept, is_lumped.size)
  claim is_lumping_table(result, is_lumped, kept)

  lump_number = kept.find_where(number => is_lumped[number])
  var table = List<Int?>.filled(is_lumped.size, lump_number)
  for new, number in kept { table[number] = new }
  table
}

// Whether the numbers that the table gives this book's on-scale values never fall.
fn Book.has_rising_ranks(self, table: [Int?]) -> Bool {
  proved require every entry in table {
    if entry is some(new) { new >= 0 }
  }

  claim result == @ranks_rise(table)

  var last = 0
  for number, entry in table {
    invariant @ranks_rise(table[..number]) and @is_top_rank(last, table[..number])

    if not @is_off_scale_at(number) and entry is some(new) {
      if new < last { return false }
      last = new
    }
  }

  true
}

// The book of the kept values, with `into` in the place of the lumped one.
fn Book.lumped_book(self, into: T, is_lumped: [Bool], kept: [Int], order: Order) -> Book<T> {
  proved require is_lumped.size == @size() and are_rising_numbers(kept, @size())
  proved require every number, value in @values() { is_lumped[number] or value != into }
  proved require has_one_lumped_at_most(kept, is_lumped)
  claim result.order == order and result.lists_kept(self, into, is_lumped, kept)
  claim result.is_closed_as_needed(self)

  var draft = Draft<T>.empty(order, @growth)
  draft.reserve(kept.size)
  for number in kept {
    value = if is_lumped[number] { into } else { @values()[number] }
    draft.include(value, @is_off_scale_at(number))
  }

  draft.close_if_lacking(self)
  draft.book()
}
