part of codebook

// A name that a renaming would give to two values.
pub data SharedName<T: Owned> { value: T }

// A name that a renaming would move on or off the scale.
pub data SwitchedSide<T: Owned> { value: T }

// Two names that a renaming would rank the other way round, given as the old book ranks them.
pub data ReversedOrder<T: Owned> { lower: T, higher: T }

pub SharedName<T: Shown + Owned> is Shown {
  fn text(self) -> Text { "renaming would give two values the name {shown(@value)}" }
}

pub SwitchedSide<T: Shown + Owned> is Shown {
  fn text(self) -> Text { "renaming would move {shown(@value)} on or off the scale" }
}

pub ReversedOrder<T: Shown + Owned> is Shown {
  fn text(self) -> Text {
    "{shown(@lower)} ranks below {shown(@higher)}, and renaming would turn them around"
  }
}

// Gives the first value of each pair the second as its name, all at once. Every pair speaks of the
// book as it was, so one's new name may be another's old value. Each value keeps its code, and
// stays on or off the scale. As with lumping, a book is closed if it loses an off-scale name, or is
// ordered and loses any.
//
// Like a lumped book, the new one never contradicts the old about a name that they both have. A
// renaming that would is refused.
pub fn Book.rename(self, pairs: [(T, T)]) -> Recoding<T>
    fails UnknownValue<T> | RepeatedValue<T> | SharedName<T> | SwitchedSide<T> | ReversedOrder<T> {
  spec are_known = pairs.all(pair => @has(pair.0))
  spec are_distinct = pairs.all_distinct(pair => pair.0)
  spec is_one_to_one = are_known and are_distinct and not @merges_any(pairs)

  claim succeeds == (is_one_to_one and not @switches_any(pairs) and not @reverses_any(pairs))
  claim (fails UnknownValue) == not are_known
  claim if fails UnknownValue(unknown) {
    not @has(unknown.value) and any pair in pairs { pair.0 == unknown.value }
  }

  claim (fails RepeatedValue) == (are_known and not are_distinct)
  claim if fails RepeatedValue(repeated) { is_in_two(repeated.value, pairs) }

  claim (fails SharedName) == (are_known and are_distinct and @merges_any(pairs))
  claim if fails SharedName(name) { @merges_into(name.value, pairs) }

  claim (fails SwitchedSide) == (is_one_to_one and @switches_any(pairs))
  claim if fails SwitchedSide(switched) { @switches(switched.value, pairs) }
  claim if fails ReversedOrder(reversed) { @reverses(reversed.lower, reversed.higher, pairs) }

  claim if succeeds {
    result.source == self and result.keeps_codes() and result.closes_as_needed()
  }

  claim if succeeds {
    every value: T { result.becomes(value) == new_name(value, pairs) }
  }

  // The new book never contradicts the old one.
  claim if succeeds {
    every name: T { not @disagrees_on(name, result.target) }
  }

  claim if succeeds and @order == :ordered { not @is_reversed_by(result.target) }

  if pairs.first_where(pair => not @has(pair.0)) is some(pair) {
    fail UnknownValue<T> { value: pair.0 }
  }

  names = names_from(pairs)
  target = @with_values(@values().map(value => name_for(value, names)))
  proof faults_show_in_target(self, pairs, target)
  @check_off_scale_kept(target)
  if @order == :ordered { @check_ranks_kept(target) }

  Recoding {
    source: self,
    target,
    table: List.filled_by(@size(), number => some(number)),
    change: :renaming(names),
  }
}

fn names_from<T: Key + Copy + Owned>(pairs: [(T, T)]) -> Map<T, T> fails RepeatedValue<T> {
  claim succeeds == pairs.all_distinct(pair => pair.0)
  claim if fails repeated { is_in_two(repeated.value, pairs) }
  claim if succeeds {
    every value: T { name_for(value, result) == new_name(value, pairs) }
  }

  var names = Map<T, T>()
  for at, (value, name) in pairs {
    invariant every done in 0..at { names.get(pairs[done].0) == some(pairs[done].1) }
    invariant every each: T {
      names.has(each) == any done in 0..at { pairs[done].0 == each }
    }

    invariant pairs[..at].all_distinct(pair => pair.0)

    if names.has(value) { fail RepeatedValue<T> { value } }
    names[value] = name
  }

  names
}

fn name_for<T: Key + Copy + Owned>(value: T, names: Map<T, T>) -> T {
  if names.get(value) is some(name) { name } else { value }
}

// The book with these values in the places of its own.
fn Book.with_values(self, values: [T]) -> Book<T> fails SharedName<T> {
  proved require values.size == @size()

  var draft = Book<T>.new(values, @order, @growth).draft() catch repeated {
    fail SharedName<T> { value: repeated.value }
  }

  draft.is_off_scale = @listing.is_off_scale
  draft.close_if_lacking(self)
  draft.book()
}

fn Book.check_off_scale_kept(self, target: Book<T>) fails SwitchedSide<T> {
  claim fails == any value: T { @disagrees_on(value, target) }
  claim if fails switched { @disagrees_on(switched.value, target) }

  for number, value in @values() {
    if target.number_of(value) is some(new)
        and target.is_off_scale_at(new) != @is_off_scale_at(number) {
      fail SwitchedSide<T> { value }
    }
  }
}

// Going up this book's scale, the values that the target has too must have rising numbers there.
fn Book.check_ranks_kept(self, target: Book<T>) fails ReversedOrder<T> {
  proved require every value: T { not @disagrees_on(value, target) }
  claim fails == @is_reversed_by(target)
  claim if fails reversed {
    @ranks_below(reversed.lower, reversed.higher)
      and target.ranks_below(reversed.higher, reversed.lower)
  }

  var last: Int? = none
  for number, value in @values() {
    invariant if last is some(top) {
      0 <= top < target.size()
        and @is_on_scale(target.values()[top])
        and @number_of(target.values()[top]) is some(n)
        and n < number
    }

    invariant every each: T {
      if @is_on_scale(each)
          and @number_of(each) is some(n)
          and n < number
          and target.number_of(each) is some(new) {
        last is some(top) and new <= top
      }
    }

    invariant every a: T {
      every b: T {
        if @ranks_below(a, b) and @number_of(b) is some(n) and n < number {
          not target.ranks_below(b, a)
        }
      }
    }

    if not @is_off_scale_at(number) and target.number_of(value) is some(new) {
      if last is some(previous) and new < previous {
        fail ReversedOrder<T> { lower: target.values()[previous], higher: value }
      }

      last = new
    }
  }
}
