// The lemmas behind proved.stet's laws about renaming.

part of proved

proof fn same_pairs_same_names(pairs: [(Text, Text)], shuffled: [(Text, Text)]) {
  require is_permutation(pairs, shuffled) and pairs.all_distinct(pair => pair.0)

  claim every value: Text { new_name(value, pairs) == new_name(value, shuffled) }
}

proof fn same_names_same_faults(book: Book<Text>, pairs: [(Text, Text)], others: [(Text, Text)]) {
  require every value: Text { new_name(value, pairs) == new_name(value, others) }

  claim book.merges_any(pairs) == book.merges_any(others)
  claim book.switches_any(pairs) == book.switches_any(others)
  claim book.reverses_any(pairs) == book.reverses_any(others)
}

proof fn same_names_same_book(first: Recoding<Text>, second: Recoding<Text>) {
  require first.source == second.source
    and every value: Text { first.becomes(value) == second.becomes(value) }
  require first.keeps_codes() and first.closes_as_needed()
  require second.keeps_codes() and second.closes_as_needed()

  claim first.target == second.target

  prove first.target.values() == second.target.values()
  prove first.target.has_same_off_scale(second.target)

  same_books(first.target, second.target)
}
