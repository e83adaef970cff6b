// Slow versions of the operations on books, written from README.md and NOTES.md. They share no code
// with the package.

pub fn without_repeats(values: [Int]) -> List<Int> {
  var found = List<Int>()
  for value in values { found.push_unique(value) }
  found
}

pub fn unordered_union(lists: [List<Int>]) -> List<Int> {
  without_repeats(lists.flat_map(list => copy list))
}

// This is none if the lists' orders conflict.
pub fn ordered_union(lists: [List<Int>]) -> List<Int>? {
  var united = List<Int>()
  for value in unordered_union(lists) { united = try with_placed(united, value, lists, []) }
  united
}

// Adds a value after those below it in the first list, then those in the second, and so on. `above`
// has the values that are waiting for this one.
fn with_placed(placed: [Int], value: Int, lists: [List<Int>], above: [Int]) -> List<Int>? {
  if placed.has(value) { return copy placed }
  if above.has(value) { return none }

  var longer = copy placed
  for list in lists {
    for lower in list[..list.find(value) else continue] {
      longer = try with_placed(longer, lower, lists, above + [value])
    }
  }

  longer + [value]
}

// Each pair of neighbors in an ordered union such that none of the lists holds both.
pub fn guesses(united: [Int], lists: [List<Int>]) -> List<(Int, Int)> {
  var pairs = List<(Int, Int)>()
  for at in 1..united.size { pairs.push((united[at - 1], united[at])) }
  pairs.filter(((lower, higher)) => not lists.any(list => list.has(lower) and list.has(higher)))
}

// Whether no other value lies between two of those that end up in a lump.
pub fn are_neighbors(values: [Int], lumped: [Int], into: Int) -> Bool {
  runs = values.split_where(value => not lumped.has(value) and value != into)
  runs.filter(run => not run.is_empty()).size <= 1
}

// A book as plain lists. `off_scale` is in the same sequence as `values`.
pub data Listed { values: List<Int>, off_scale: List<Int>, is_ordered: Bool, is_open: Bool }

pub fn Listed.scale(self) -> List<Int> { @values.filter(value => not @off_scale.has(value)) }

// Whether some value is off-scale in one book and on-scale in another.
pub fn disagree(books: [Listed]) -> Bool {
  books.any(one => books.any(other => other.scale().any(value => one.off_scale.has(value))))
}

// This is none if the books' orders conflict.
pub fn union(books: [Listed]) -> Listed? {
  is_ordered = books.any(book => book.is_ordered)
  off_scale = unordered_union(books.map(book => book.off_scale))
  values = if is_ordered {
    (try ordered_union(books.map(book => book.scale()))) + off_scale
  } else {
    unordered_union(books.map(book => book.values))
  }

  Listed { values, off_scale, is_ordered, is_open: books.any(book => book.is_open) }
}

pub fn Listed.trimmed(self, used: [Int]) -> Listed {
  @with_values(@values.filter(value => used.has(value)), @off_scale, @is_ordered)
}

pub fn Listed.lumped(self, lumped: [Int], into: Int) -> Listed {
  if lumped.is_empty() { return self }

  is_off_scale = if @values.has(into) {
    @off_scale.has(into)
  } else {
    lumped.any(value => @off_scale.has(value))
  }

  members = @values.filter(value => lumped.has(value) or value == into)
  first = members.filter(value => @off_scale.has(value) == is_off_scale)[0]
  kept = @values.filter(value => value == first or not members.has(value))
  @with_values(
    kept.map(value => if value == first { into } else { value }),
    if is_off_scale { @off_scale + [into] } else { @off_scale },
    @is_ordered and (is_off_scale or are_neighbors(@scale(), lumped, into)),
  )
}

pub fn new_name(value: Int, pairs: [(Int, Int)]) -> Int {
  if pairs.first_where(pair => pair.0 == value) is some(pair) { pair.1 } else { value }
}

// This is none if the renaming is refused.
pub fn Listed.renamed(self, pairs: [(Int, Int)]) -> Listed? {
  olds = pairs.map(pair => pair.0)
  values = @values.map(value => new_name(value, pairs))
  if olds.any(value => not @values.has(value)) { return none }
  if not repeats(olds).is_empty() or not repeats(values).is_empty() { return none }

  renamed = @with_values(values, @off_scale.map(value => new_name(value, pairs)), @is_ordered)
  if disagree([self, renamed]) { return none }
  if @is_ordered and ordered_union([@scale(), renamed.scale()]) is none { return none }
  renamed
}

pub fn repeats(values: [Int]) -> List<Int> {
  values.filter(value => values.count(other => other == value) > 1)
}

fn Listed.with_values(self, values: [Int], off_scale: [Int], is_ordered: Bool) -> Listed {
  lost = @values.filter(value => not values.has(value))
  closes = lost.any(value => @off_scale.has(value)) or (is_ordered and not lost.is_empty())
  Listed {
    values,
    off_scale: values.filter(value => off_scale.has(value)),
    is_ordered,
    is_open: @is_open and not closes,
  }
}
