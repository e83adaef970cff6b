// Checks the renamings of small books against the plain version.
import codebook { RepeatedValue, ReversedOrder, SharedName, SwitchedSide, UnknownValue }
import ./plain { Listed }
import ./small_books { book_of, off_scale_choices }

// A refusal has to be the first that applies, and name a value that's at fault.
fn check_renaming(listed: Listed, pairs: [(Int, Int)]) {
  book = book_of(listed)
  if listed.renamed(pairs) is some(expected) {
    renaming = book.rename(pairs)
    expect renaming.target == book_of(expected)
    expect renaming.table == listed.values.map(value => listed.values.find(value))
    return
  }

  olds = pairs.map(pair => pair.0)
  unknown = olds.filter(value => not listed.values.has(value))
  names = listed.values.map(value => plain.new_name(value, pairs))
  repeated = plain.repeats(olds)
  merged = plain.repeats(names)
  scale = listed.scale().map(value => plain.new_name(value, pairs))
  switched =
    names.filter(name => listed.values.has(name) and listed.scale().has(name) != scale.has(name))

  _ = book.rename(pairs) catch e {
    expect match e {
      UnknownValue(fault) => unknown.has(fault.value)
      RepeatedValue(fault) => unknown.is_empty() and repeated.has(fault.value)
      SharedName(fault) => (unknown + repeated).is_empty() and merged.has(fault.value)
      SwitchedSide(fault) => (unknown + repeated + merged).is_empty() and switched.has(fault.value)
      ReversedOrder(fault) => (unknown + repeated + merged + switched).is_empty()
        and is_before(fault.lower, fault.higher, listed.scale())
        and is_before(fault.higher, fault.lower, scale)
    }

    return
  }

  panic("the renaming should have been refused")
}

fn is_before(first: Int, second: Int, values: [Int]) -> Bool {
  values.find(first) is some(at) and values[at + 1..].has(second)
}

test "every renaming of four values is the plain version's, with its pairs either way round" {
  var lists: List<List<(Int, Int)>> = [[]]
  for value in 0..4 {
    lists += lists.flat_map(pairs => List.filled_by(6, name => pairs + [(value, name)]))
  }

  for listed in off_scale_choices([0, 1, 2, 3], each(true, false), each(true, false)) {
    for pairs in lists {
      check_renaming(listed, pairs)
      check_renaming(listed, pairs.reversed())
    }
  }
}

test "so is every list of three pairs, in any sequence and with any faults" {
  all = List.filled_by(16, at => (at / 4, at % 4))
  for listed in off_scale_choices([0, 1, 2], each(true, false)) {
    for first in all {
      for second in all {
        for third in all { check_renaming(listed, [first, second, third]) }
      }
    }
  }
}
