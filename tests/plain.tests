// Slow versions of the operations on books, written from README.md and NOTES.md. They share no code
// with the package.

pub fn without_repeats(values: [Int]) -> List<Int> {
  var found = List<Int>()
  for value in values { found.push_unique(value) }
  found
}

pub fn unordered_union(lists: [List<Int>]) -> List<Int> {
  without_repeats(lists.flat_map(list => copy list))
}

// This is none if the lists' orders conflict.
pub fn ordered_union(lists: [List<Int>]) -> List<Int>? {
  var united = List<Int>()
  for value in unordered_union(lists) { united = try with_placed(united, value, lists, []) }
  united
}

// Adds a value after those below it in the first list, then those in the second, and so on. `above`
// has the values that are waiting for this one.
fn with_placed(placed: [Int], value: Int, lists: [List<Int>], above: [Int]) -> List<Int>? {
  if placed.has(value) { return copy placed }
  if above.has(value) { return none }

  var longer = copy placed
  for list in lists {
    for lower in list[..list.find(value) else continue] {
      longer = try with_placed(longer, lower, lists, above + [value])
    }
  }

  longer + [value]
}

// Each pair of neighbors in an ordered union such that none of the lists holds both.
pub fn guesses(united: [Int], lists: [List<Int>]) -> List<(Int, Int)> {
  var pairs = List<(Int, Int)>()
  for at in 1..united.size { pairs.push((united[at - 1], united[at])) }
  pairs.filter(((lower, higher)) => not lists.any(list => list.has(lower) and list.has(higher)))
}

// Whether no other value lies between two of those that end up in a lump.
pub fn are_neighbors(values: [Int], lumped: [Int], into: Int) -> Bool {
  runs = values.split_where(value => not lumped.has(value) and value != into)
  runs.filter(run => not run.is_empty()).size <= 1
}
