// Merges the orders of several books. A value can be placed once it's the lowest unplaced value of
// every book that has it.

part of codebook

// A book that has some value, and the value's number there.
data Holder { book: Int, number: Int }

// Why a value can't be placed yet. Its first `cleared` holders no longer hold it back, and aren't
// read again, since that would take quadratic time for a value that many books have.
data Wait<T: Owned> { ranking: Ranking<T>, cleared: Int }

// `placed[b]` is how many of book b's values are in `united`. They're always its lowest ones.
type Merge<T: Key + Copy + Owned> { united: Draft<T>, placed: List<Int> }

fn merge_orders<T: Key + Copy + Owned>(books: [Book<T>], growth: Growth) -> Book<T>
    fails OrderConflict<T> {
  claim if succeeds {
    result.has_just_values_of(books) and every book in books { result.respects(book) }
  }

  claim if succeeds {
    result.order == :ordered and result.growth == growth and result.is_all_on_scale()
  }

  claim if succeeds { result.cuts_in_only_as_needed(books) }
  claim if fails conflict { conflict.is_real(books) and conflict.names_no_book_twice() }

  holders = holders_by_value(books)
  var merge = Merge { united: Draft<T>.empty(:ordered, growth), placed: List.filled(books.size, 0) }
  merge.united.reserve(holders.size)
  for at, book in books {
    invariant merge.is_sound(books)
      and merge.united.order == :ordered
      and merge.united.growth == growth
    invariant every done in 0..at { merge.placed[done] == books[done].size() }
    invariant merge.united.book().cuts_in_only_as_needed(books)
      and merge.united.book().ends_within(books, at)

    while merge.placed[at] < book.size() {
      decreases book.size() - merge.placed[at]
      invariant merge.united.book().cuts_in_only_as_needed(books)
        and merge.united.book().ends_within(books, at + 1)

      spec before = merge
      merge.work_up_to(book.values()[merge.placed[at]], books, holders)
      proof takes_its_turn(before, merge, books, at)
    }
  }

  merge.united.book()
}

// Places `goal`, after whatever has to come below it.
fn Merge.work_up_to(edit self, goal: T, books: [Book<T>], holders: Map<T, List<Holder>>)
    fails OrderConflict<T> {
  proved require @is_sound(books) and are_holders(holders, books)
  proved require holders.has(goal) and not @united.book().has(goal)
  claim if succeeds {
    @is_sound(books) and @united.book().has(goal) and @extends(old self)
  }

  claim if succeeds {
    @united.book().adds_just_enough_for(goal, (old self).united.book(), books)
  }

  claim if fails conflict { conflict.is_real(books) and conflict.names_no_book_twice() }

  // A stack of the values that are waiting, each for the one after it, and the last for `value`.
  // It's a Map so that a value which ends up waiting for itself is found at once.
  var waiting = Map<T, Wait<T>>(), value = copy goal, cleared = 0
  loop {
    // Each pass either places a value or makes one more wait.
    decreases (holders.size - @united.values.size, holders.size - waiting.size)
    invariant @is_sound(books) and @extends(old self)
    invariant holders.has(value) and not @united.book().has(value) and not waiting.has(value)
    invariant goal == if waiting.is_empty() { value } else { waiting.key_at(0) }
    invariant every key, wait in waiting {
      holders.has(key)
        and not @united.book().has(key)
        and wait.ranking.higher == key
        and wait.ranking.is_true_of(books)
    }

    invariant @has_cleared(holders[value], cleared)
    invariant every key, wait in waiting { @has_cleared(holders[key], wait.cleared) }

    // Each waits for the lowest unplaced value of some book, so a circle can't have a book twice.
    invariant every _, wait in waiting {
      books[wait.ranking.book].number_of(wait.ranking.lower) == @placed[wait.ranking.book]
    }

    invariant every at in 0..waiting.size {
      waiting.value_at(at).ranking.lower
        == if at + 1 < waiting.size { waiting.key_at(at + 1) } else { value }
    }

    invariant (old self).united.values.is_prefix_of(@united.values)
    invariant every each: T {
      if @united.book().has(each) and not (old self).united.book().has(each) {
        any higher: T {
          is_ranked_below(each, higher, books)
            and (@united.book().has(higher) or waiting.has(higher) or higher == value)
        }
      }
    }

    proof pigeonhole(@united.values, each => each, holders.keys())
    proof pigeonhole(waiting.keys(), each => each, holders.keys())

    cleared = @count_cleared(holders[value], cleared)
    if holders[value].get(cleared) is some(holder) {
      lower = books[holder.book].values()[@placed[holder.book]]
      prove books[holder.book].number_of(lower) == @placed[holder.book]
      prove books[holder.book].lists_before(lower, value)
      prove holders.has(lower) and not @united.book().has(lower)
      waiting[value] = Wait {
        ranking: Ranking { book: holder.book, lower, higher: value },
        cleared,
      }

      if waiting.position(lower) is some(start) {
        conflict = OrderConflict {
          rankings: waiting.values()[start..].map(wait => wait.ranking).reversed(),
        }

        proof closes_circle(conflict, waiting, start, books, @placed)
        fail conflict
      }

      value = lower
      cleared = 0
    } else {
      @place(value, books, holders[value])
      if waiting.is_empty() { return }
      value = waiting.key_at(waiting.size - 1)
      cleared = waiting[value].cleared
      waiting.swap_remove(value)
    }
  }
}

// Counts a value's holders up to the first that still has it above an unplaced value. The first
// `known` of them have been counted already.
fn Merge.count_cleared(self, holders: [Holder], known: Int) -> Int {
  proved require every holder in holders { 0 <= holder.book < @placed.size }
  proved require @has_cleared(holders, known)
  claim @has_cleared(holders, result)
  claim result == holders.size or @placed[holders[result].book] < holders[result].number

  for at in known..holders.size {
    if @placed[holders[at].book] < holders[at].number { return at }
  }

  holders.size
}

// Appends a value that waits for nothing. `_books` is only for the proof.
fn Merge.place(edit self, value: T, _books: [Book<T>], holders: [Holder]) {
  proved require @is_sound(_books)
    and are_holders_of(holders, value, _books)
    and not holders.is_empty()
  proved require every holder in holders { @placed[holder.book] == holder.number }
  claim @is_sound(_books)
    and @extends(old self)
    and @united.values.size == (old self).united.values.size + 1
  claim @united.values == (old self).united.values + [value]
  claim every at, book in _books {
    @placed[at] == (old self).placed[at] or book.number_of(value) == (old self).placed[at]
  }

  claim every each: T {
    @united.book().has(each) == ((old self).united.book().has(each) or each == value)
  }

  for at, holder in holders {
    invariant @placed.size == _books.size
    invariant every book in 0.._books.size {
      @placed[book] == (old self).placed[book] + Int(holders[..at].any(done => done.book == book))
    }

    @placed[holder.book] = holder.number + 1
  }

  @united.include(value)
}

fn holders_by_value<T: Key + Copy + Owned>(books: [Book<T>]) -> Map<T, List<Holder>> {
  claim are_holders(result, books)

  var holders = Map<T, List<Holder>>()
  for at, book in books {
    invariant are_true_holders(holders, books) and lists_holders_of(holders, books, at)

    for number, value in book.values() {
      invariant are_true_holders(holders, books) and lists_holders_of(holders, books, at)
      invariant every done in 0..number { lists_holder(holders, book.values()[done], at) }

      holders.get_or_insert(value, []).push(Holder { book: at, number })
    }
  }

  holders
}
