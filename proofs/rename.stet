// The lemma that ties Book.rename's claims to its checks.

part of codebook

// Comparing the new book with the old one finds just the faults that the pairs have.
proof fn faults_show_in_target<T: Key + Copy + Owned>(
  source: Book<T>,
  pairs: [(T, T)],
  target: Book<T>,
) {
  require target.size() == source.size()
    and target.listing.is_off_scale == source.listing.is_off_scale
  require every number, value in source.values() {
    target.values()[number] == new_name(value, pairs)
  }

  claim every name: T {
    source.switches(name, pairs) == source.disagrees_on(name, target)
  }

  claim every lower: T {
    every higher: T {
      source.reverses(lower, higher, pairs)
        == (source.order == :ordered
          and source.ranks_below(lower, higher)
          and target.ranks_below(higher, lower))
    }
  }

  prove every name: T {
    if target.number_of(name) is some(number) { new_name(source.values()[number], pairs) == name }
  }
}
