// Lists every small book of some kind, for the tests that compare the package with plain.tests.
import codebook { Book }
import ./plain { Listed }

pub fn book_of(listed: Listed) -> Book<Int> {
  Book<Int>.new_with_off_scale(
    listed.values,
    if listed.is_ordered { :ordered } else { :unordered },
    if listed.is_open { :open } else { :closed },
    listed.off_scale,
  )
}

// Every list of distinct numbers below `count`.
pub fn sequences(count: Int) -> List<List<Int>> {
  var found: List<List<Int>> = [[]], at = 0
  while at < found.size {
    for value in 0..count {
      if not found[at].has(value) { found.push(found[at] + [value]) }
    }

    at += 1
  }

  found
}

pub fn subsets(values: [Int]) -> List<List<Int>> {
  var found: List<List<Int>> = [[]]
  for value in values { found += found.map(subset => subset + [value]) }
  found
}

// A closed book with nothing off-scale.
pub fn all_on_scale(values: [Int], is_ordered: Bool) -> Listed {
  Listed { values, off_scale: [], is_ordered, is_open: false }
}

// A book for each choice of which of these values are off-scale.
pub fn off_scale_choices(values: [Int], is_ordered: Bool, is_open: Bool = true) -> List<Listed> {
  subsets(values).map(off_scale => Listed { values, off_scale, is_ordered, is_open })
}
