// Checks the lumps of small books against the plain version.
import codebook { Column, Recoding }
import ./plain { Listed }
import ./small_books { all_on_scale, book_of, off_scale_choices, sequences, subsets }

fn check_lumping(lumping: Recoding<Int>, listed: Listed, lumped: [Int], into: Int) {
  expected = listed.lumped(lumped, into)
  after = listed.values.map(value => if lumped.has(value) { into } else { value })
  expect lumping.target == book_of(expected)
  expect lumping.table == after.map(value => expected.values.find(value))

  // With nothing off-scale, the lump simply takes the place of the first value that ends up in it.
  if listed.off_scale.is_empty() {
    expect lumping.target.values() == plain.without_repeats(after)
    expect (lumping.target.order == :ordered)
      == (listed.is_ordered and plain.are_neighbors(listed.values, lumped, into))
  }
}

// Tries each choice of values, lumped into each number up to `last_name`.
fn check_choices(listed: Listed, choices: [List<Int>], last_name: Int) {
  book = book_of(listed)
  for lumped in choices {
    for into in 0..=last_name { check_lumping(book.lump(lumped, into), listed, lumped, into) }
  }
}

test "every lump of five values is the plain version's, whichever are off-scale" {
  for listed in off_scale_choices([0, 1, 2, 3, 4], each(true, false), each(true, false)) {
    check_choices(listed, subsets(listed.values), 5)
  }
}

test "so is every lump of up to four values, in whatever sequence they're listed and chosen" {
  is_ordered = each(true, false)
  all = sequences(4)
  for values in all {
    choices = all.filter(chosen => chosen.all(value => values.has(value)))
    check_choices(all_on_scale(values, is_ordered), choices, 4)
  }
}

test "so is every lump of the unused values among four" {
  for listed in off_scale_choices([0, 1, 2, 3], each(true, false), each(true, false)) {
    for used in subsets(listed.values) {
      tally = Column.encode(book_of(listed), used.map(value => some(value))).tally()
      rare = listed.scale().filter(value => not used.has(value))
      for into in 0..=4 { check_lumping(tally.lump_rare(1, into), listed, rare, into) }
    }
  }
}
