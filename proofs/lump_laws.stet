// The lemmas behind proved.stet's laws about lumping.

part of proved

proof fn same_books_rank_alike(book: Book<Text>, other: Book<Text>) {
  require book == other

  claim every a: Text {
    every b: Text { book.ranks_below(a, b) == other.ranks_below(a, b) }
  }
}

proof fn reverses_no_values(lumping: Recoding<Text>) {
  require lumping.is_regrouping()

  claim every a: Text {
    every b: Text {
      if lumping.target.order == :ordered and lumping.source.ranks_below(a, b) {
        not lumping.target.ranks_below(lumping.becomes(b), lumping.becomes(a))
      }
    }
  }
}

spec fn changes_places(lumping: Recoding<Text>, low: Int, high: Int) -> Bool {
  lumping.stays_on_scale(low)
    and lumping.stays_on_scale(high)
    and lumping.table[low] is some(a)
    and lumping.table[high] is some(b)
    and a > b
}

// If the higher value had the lower new number, it would be merged with one below both.
proof fn no_change_of_places(lumping: Recoding<Text>, low: Int, high: Int) {
  require lumping.numbers_in_turn()
    and merges_only_neighbors(lumping)
    and 0 <= low < high < lumping.table.size

  claim not changes_places(lumping, low, high)
}

// A value that's in both books recodes to itself, so it's still in its place among the others.
proof fn regrouped_and_grown(lumping: Recoding<Text>, into: Text, grown: Book<Text>) {
  require lumping.is_regrouping()
  require lumps_only_into(lumping, into)

  claim if grown.grew_from(lumping.target) { not contradicts(grown, lumping.source) }
  claim if grown.grew_from(lumping.target) { agree_on_off_scale(grown, lumping.source) }
}
