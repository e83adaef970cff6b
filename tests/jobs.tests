// Takes a column through a drawn series of operations, starting from each kind of book. After each
// step, its book and its stored numbers have to be exactly those of a model made of plain lists.
import codebook { Book, Column, Comparison, DifferentBooks, DroppedValue, Growth, MixedOrder }
import codebook { MixedScale, NoOrder, Order, OrderConflict, Recoding, UnknownValue }
import ./plain { Listed }
import ./small_books { book_of }

// With so few values, steps often name the same one.
type Answer = a | b | c | d | e | f
type MinCount = Int where 0 <= it <= 4

// A drawn book. Most list their values rising, since otherwise few ordered unions would succeed.
data Scale { has: [Bool; 6], layout: Layout, growth: Growth }

type Layout = rising | falling | rotated

// Another file to join. Its rows pick from its own scale.
data File { scale: Scale, picks: [Answer?; 4], goes_first: Bool }

type Step =
  | push(Answer?)
  | join(File)
  | join_two(File, File)
  | join_unlisted(List<Answer?>)
  | join_other_kind(Scale)
  | trim
  | lump_rare(MinCount, Answer)
  | lump(Answer, Answer, Answer)
  | rename([Answer?; 6])
  | move_to(Scale)
  | reverse_book
  | restore_order

fn Scale.values(self) -> List<Int> {
  sequence = match @layout {
    :rising => [0, 1, 2, 3, 4, 5]
    :falling => [5, 4, 3, 2, 1, 0]
    :rotated => [5, 0, 1, 2, 3, 4]
  }

  sequence.filter(value => @has[value])
}

// A column and its book.
data Model { listed: Listed, rows: List<Int?> }

// Those of its values that are in `off_scale` are off-scale.
fn Scale.listed(self, order: Order, off_scale: [Int]) -> Listed {
  Listed {
    values: @values(),
    off_scale: @values().filter(value => off_scale.has(value)),
    is_ordered: order == :ordered,
    is_open: @growth == :open,
  }
}

fn File.model(self, order: Order, off_scale: [Int]) -> Model {
  values = @scale.values()
  rows = @picks.map(pick => copy values.get(Int(try pick) % max(values.size, 1)))
  Model { listed: @scale.listed(order, off_scale), rows }
}

fn Model.order(self) -> Order {
  if @listed.is_ordered { :ordered } else { :unordered }
}

fn Model.growth(self) -> Growth {
  if @listed.is_open { :open } else { :closed }
}

// Whether this is the model's book, going by what can be read of it.
fn Model.describes(self, book: Book<Int>) -> Bool {
  book.values() == @listed.values
    and book.off_scale_values() == @listed.off_scale
    and book.order == @order()
    and book.growth == @growth()
}

fn Model.column(self) -> Column<Int> { Column.encode(book_of(@listed), @rows) }

fn Model.numbers(self) -> List<Int?> {
  @rows.map(row => some(Int(try @listed.values.find(try row))))
}

fn Model.count(self, value: Int) -> Int { @rows.count(row => row == value) }

fn Model.lump(edit self, lumped: [Int], into: Int) {
  @listed = @listed.lumped(lumped, into)
  @rows = @rows.map(row => some(renamed(try row, lumped, into)))
}

fn renamed(value: Int, lumped: [Int], into: Int) -> Int {
  if lumped.has(value) { into } else { value }
}

// Each method takes one step in both the column and the model. A step that's refused changes
// neither. `off_scale` has the values that are off-scale in the drawn books, and pushes, lumps and
// renamings can make the column's own book disagree with that.
data Job { column: Column<Int>, model: Model, off_scale: List<Int> }

fn Job.push(edit self, row: Int?) {
  if row is some(value) and not @model.listed.values.has(value) {
    if not @model.listed.is_open {
      expect @column.push(value) fails UnknownValue { value }
      return
    }

    @model.listed.values.push(value)
  }

  @column.push(row)
  @model.rows.push(row)
}

fn Job.join(edit self, files: [File]) {
  before = files.filter(file => file.goes_first).map(file => file.model(@model.order(), @off_scale))
  after =
    files.filter(file => not file.goes_first).map(file => file.model(@model.order(), @off_scale))
  @join_all(
    before + [@model] + after,
    before.map(model => model.column()) + [@column] + after.map(model => model.column()),
  )
}

// Joins a file that has no book of its own, and so is encoded from an empty one.
fn Job.join_unlisted(edit self, rows: [Int?]) {
  values = plain.without_repeats(rows.filter_map(row => row))
  listed = Listed { values, off_scale: [], is_ordered: @model.listed.is_ordered, is_open: true }
  column = Column.encode(Book<Int>.empty(@model.order(), :open), rows)
  @join_all([Model { listed, rows }, @model], [column, @column])
}

fn Job.join_all(edit self, models: [Model], columns: [Column<Int>]) {
  books = columns.map(column => column.book())

  lists = models.map(model => model.listed)
  if plain.disagree(lists) {
    expect Book.unite(books) fails MixedScale { .. }
    return
  }

  united = plain.union(lists) else {
    expect Book.unite(books) fails OrderConflict { .. }
    return
  }

  union = Book.unite(books)
  guesses = if united.is_ordered {
    plain.guesses(united.scale(), lists.map(list => list.scale()))
  } else {
    []
  }

  expect union.guesses.map(guess => (guess.lower, guess.higher)) == guesses

  @column = Column.new(union.book)
  for at, column in columns { @column.append(union.recodings[at].apply(column)) }

  @model = Model { listed: united, rows: models.flat_map(model => copy model.rows) }
}

fn Job.join_other_kind(self, scale: Scale) {
  order: Order = if @model.listed.is_ordered { :unordered } else { :ordered }
  other = Book<Int>.new(scale.values(), order, scale.growth)
  expect Book.unite([@column.book(), other]) fails MixedOrder {}
}

fn Job.trim(edit self) {
  @recode(@column.tally().trim())
  @model.listed = @model.listed.trimmed(@model.rows.filter_map(row => row))
}

fn Job.lump_rare(edit self, min_count: Int, into: Int) {
  @recode(@column.tally().lump_rare(min_count, into))
  @model.lump(@model.listed.scale().filter(value => @model.count(value) < min_count), into)
}

fn Job.lump(edit self, lumped: [Int], into: Int) {
  if lumped.first_where(value => not @model.listed.values.has(value)) is some(value) {
    expect @column.book().lump(lumped, into) fails UnknownValue { value }
    return
  }

  @recode(@column.book().lump(lumped, into))
  @model.lump(lumped, into)
}

// `names` has the new name for each code that's listed.
fn Job.rename(edit self, names: [Answer?]) {
  var pairs = List<(Int, Int)>()
  for number, value in @model.listed.values {
    if names[number] is some(name) { pairs.push((value, Int(name))) }
  }

  listed = @model.listed.renamed(pairs) else {
    expect @column.book().rename(pairs) fails _
    return
  }

  @recode(@column.book().rename(pairs))
  @model = Model { listed, rows: @model.rows.map(row => some(plain.new_name(try row, pairs))) }
}

fn Job.move_to(edit self, listed: Listed) {
  target = Model { ..@model, listed }
  recoding = @column.book().recoding_to(book_of(listed))
  used = @model.rows.filter_map(row => row)
  if used.first_where(value => not target.listed.values.has(value)) is some(value) {
    expect recoding.apply(@column) fails DroppedValue { value }
    return
  }

  @recode(recoding)
  @model = target
}

fn Job.reverse_book(edit self) {
  listed = @model.listed
  @move_to(Listed {
    ..listed,
    values: listed.values.reversed(),
    off_scale: listed.off_scale.reversed(),
  })
}

// If the book has changed at all, the old column can't be used with the new one.
fn Job.recode(edit self, recoding: Recoding<Int>) {
  recoded = recoding.apply(@column)
  if not @model.describes(recoded.book()) {
    expect recoded.matches(@column) fails DifferentBooks {}
    expect recoded.compare(@column) fails DifferentBooks {}
    expect @column.append(recoded) fails DifferentBooks {}
    expect recoding.apply(recoded) fails DifferentBooks {}
  }

  @column = recoded
}

fn Job.check(self) {
  expect @model.describes(@column.book())
  expect @column.values() == @model.rows and @column.numbers() == @model.numbers()

  // The rows are ranked against the same ones upside down, as if those were loaded from a file.
  numbers = @model.numbers()
  loaded = Column.from_numbers(book_of(@model.listed), numbers.reversed())
  if @model.listed.is_ordered {
    ranks = @model.rows.map(row => some(Int(try @model.listed.scale().find(try row))))
    expect @column.compare(loaded)
      == List.filled_by(ranks.size, row => ranking(ranks[row], ranks[ranks.size - 1 - row]))
  } else {
    expect @column.compare(loaded) fails NoOrder {}
  }
}

fn ranking(left: Int?, right: Int?) -> Comparison? {
  gap = (try left) - (try right)
  if gap > 0 { :higher } else if gap < 0 { :lower } else { :same }
}

test "a column and its book agree with the model through any job" (start: File, steps: List<Step>) {
  order = each(Order.all)
  off_scale: List<Int> = if each(false, true) { [1, 4] } else { [] }
  model = File { ..start, scale: Scale { ..start.scale, growth: each(Growth.all) } }.model(
    order, off_scale,
  )
  var job = Job { column: model.column(), model, off_scale }
  for step in steps {
    match step {
      :push(answer) => job.push(answer.map(each => Int(each)))
      :join(file) => job.join([file])
      :join_two(first, second) => job.join([first, second])
      :join_unlisted(answers) => job.join_unlisted(answers.map(answer => some(Int(try answer))))
      :join_other_kind(scale) => job.join_other_kind(scale)
      :trim => job.trim()
      :lump_rare(min_count, into) => job.lump_rare(min_count, Int(into))
      :lump(first, second, into) => job.lump([Int(first), Int(second)], Int(into))
      :rename(names) => job.rename(names)
      :move_to(scale) => job.move_to(scale.listed(job.model.order(), off_scale))
      :reverse_book => job.reverse_book()
      :restore_order => job.move_to(Listed { ..job.model.listed, is_ordered: order == :ordered })
    }

    job.check()
  }
}
