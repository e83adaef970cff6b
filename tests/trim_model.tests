// Checks the trims of small books against the plain version.
import codebook { Column }
import ./small_books { book_of, off_scale_choices, subsets }

test "every trim of four values is the plain version's, whichever are off-scale" {
  for listed in off_scale_choices([0, 1, 2, 3], each(true, false), each(true, false)) {
    for used in subsets(listed.values) {
      tally = Column.encode(book_of(listed), used.map(value => some(value))).tally()
      expect tally.trim().target == book_of(listed.trimmed(used))
    }
  }
}
