// Checks every way of marking some small books against the plain versions.
import codebook { Book, Column, MixedScale, OrderConflict, RepeatedValue, ReversedOrder }
import codebook { SharedName, SwitchedSide, UnknownValue }
import ./plain { Listed }

fn book_of(listed: Listed) -> Book<Int> {
  Book<Int>.new_with_off_scale(
    listed.values,
    if listed.is_ordered { :ordered } else { :unordered },
    if listed.is_open { :open } else { :closed },
    listed.off_scale,
  )
}

fn subsets(values: [Int]) -> List<List<Int>> {
  var found: List<List<Int>> = [[]]
  for value in values { found += found.map(subset => subset + [value]) }
  found
}

fn markings(values: [Int], is_ordered: Bool, is_open: Bool = true) -> List<Listed> {
  subsets(values).map(off_scale => Listed { values, off_scale, is_ordered, is_open })
}

fn check_union(lists: [Listed]) {
  books = lists.map(book_of)
  scales = lists.map(list => book_of(Listed { ..list, values: list.scale(), off_scale: [] }))
  union = Book.unite(books) catch e {
    match e {
      MixedScale(mixed) => {
        expect lists[mixed.off_scale_in].off_scale.has(mixed.value)
        expect lists[mixed.on_scale_in].scale().has(mixed.value)
      }
      OrderConflict(conflict) => {
        expect not plain.disagree(lists) and plain.union(lists) is none
        expect Book.unite(scales) fails OrderConflict { rankings: conflict.rankings }
      }
      else => panic("the books are all ordered or all unordered")
    }

    return
  }

  expected = plain.union(lists) else panic("the orders conflict")
  expect not plain.disagree(lists) and union.book == book_of(expected)
  expect union.guesses == Book.unite(scales).guesses
  for at, list in lists {
    expect union.recodings[at].table == list.values.map(value => expected.values.find(value))
  }
}

test "every two books of up to three values unite as the plain version does, however they're marked" {
  is_ordered = each(true, false)
  all = plain.scales(3).flat_map(values => markings(values, is_ordered))
  for first in all {
    for second in all { check_union([first, second]) }
  }
}

test "two off-scale values change no order, guess or conflict, wherever three books have them" {
  all = plain.scales(3)
    .filter(values => values.size == 2)
    .flat_map(
      values => [values, [8] + values, [values[0], 8, 9, values[1]], [9] + values + [8]].map(
        mixed => Listed {
          values: mixed,
          off_scale: mixed.filter(value => value >= 8),
          is_ordered: true,
          is_open: false,
        }
      )
    )

  for first in all {
    for second in all {
      for third in all { check_union([first, second, third]) }
    }
  }
}

test "every lump of five values is the plain version's, however they're marked" {
  for listed in markings([0, 1, 2, 3, 4], each(true, false), each(true, false)) {
    book = book_of(listed)
    for lumped in subsets(listed.values) {
      for into in 0..=5 {
        expected = listed.lumped(lumped, into)
        lumping = book.lump(lumped, into)
        expect lumping.target == book_of(expected)
        expect lumping.table == listed.values.map(
          value => expected.values.find(if lumped.has(value) { into } else { value })
        )
      }
    }
  }
}

test "so is every trim, and every lump of the unused values" {
  for listed in markings([0, 1, 2, 3], each(true, false), each(true, false)) {
    for used in subsets(listed.values) {
      tally = Column.encode(book_of(listed), used.map(value => some(value))).tally()
      expect tally.trim().target == book_of(listed.trimmed(used))

      rare = listed.scale().filter(value => not used.has(value))
      for into in 0..=4 {
        expect tally.lump_rare(1, into).target == book_of(listed.lumped(rare, into))
      }
    }
  }
}

// A refusal has to be the first that applies, and name a value that's at fault.
fn check_renaming(listed: Listed, pairs: [(Int, Int)]) {
  book = book_of(listed)
  if listed.renamed(pairs) is some(expected) {
    renaming = book.rename(pairs)
    expect renaming.target == book_of(expected)
    expect renaming.table == listed.values.map(value => listed.values.find(value))
    return
  }

  olds = pairs.map(pair => pair.0)
  unknown = olds.filter(value => not listed.values.has(value))
  names = listed.values.map(value => plain.new_name(value, pairs))
  repeated = plain.repeats(olds)
  merged = plain.repeats(names)
  scale = listed.scale().map(value => plain.new_name(value, pairs))
  switched =
    names.filter(name => listed.values.has(name) and listed.scale().has(name) != scale.has(name))

  _ = book.rename(pairs) catch e {
    expect match e {
      UnknownValue(fault) => unknown.has(fault.value)
      RepeatedValue(fault) => unknown.is_empty() and repeated.has(fault.value)
      SharedName(fault) => (unknown + repeated).is_empty() and merged.has(fault.value)
      SwitchedSide(fault) => (unknown + repeated + merged).is_empty() and switched.has(fault.value)
      ReversedOrder(fault) => (unknown + repeated + merged + switched).is_empty()
        and is_before(fault.lower, fault.higher, listed.scale())
        and is_before(fault.higher, fault.lower, scale)
    }

    return
  }

  panic("the renaming should have been refused")
}

fn is_before(first: Int, second: Int, values: [Int]) -> Bool {
  values.find(first) is some(at) and values[at + 1..].has(second)
}

test "every renaming of four values is the plain version's, with its pairs either way round" {
  var lists: List<List<(Int, Int)>> = [[]]
  for value in 0..4 {
    lists += lists.flat_map(pairs => List.filled_by(6, name => pairs + [(value, name)]))
  }

  for listed in markings([0, 1, 2, 3], each(true, false), each(true, false)) {
    for pairs in lists {
      check_renaming(listed, pairs)
      check_renaming(listed, pairs.reversed())
    }
  }
}

test "so is every list of three pairs, in any sequence and with any faults" {
  all = List.filled_by(16, at => (at / 4, at % 4))
  for listed in markings([0, 1, 2], each(true, false)) {
    for first in all {
      for second in all {
        for third in all { check_renaming(listed, [first, second, third]) }
      }
    }
  }
}
