part of codebook

// One value's code, which remembers its book. The fields are private so that a user's `==` and `<`
// don't compile, which leaves only the comparisons that check the books. test/misuse.sh tries them.
pub type Code<T: Key + Copy + Owned> { book: Book<T>, number: Int }
  claim 0 <= @number < @book.size()

pub type Comparison = lower | same | higher

pub data DifferentBooks {}
pub data NoOrder {}
pub data OffScaleValue<T: Owned> { value: T }

pub DifferentBooks is Shown {
  fn text(self) -> Text {
    "the codes belong to different code books, and have to be recoded first"
  }
}

pub NoOrder is Shown {
  fn text(self) -> Text { "the code book has no order" }
}

pub OffScaleValue<T: Shown + Owned> is Shown {
  fn text(self) -> Text { "{shown(@value)} is off the scale, so it has no rank" }
}

pub fn Book.code_of(self, value: T) -> Code<T>? {
  claim (result is not none) == @has(value)
  claim if result is some(code) { code.value() == value and code.book() == self }

  Code { book: self, number: try @number_of(value) }
}

// The code that a stored number stands for in this book.
pub fn Book.code_at(self, number: Int) -> Code<T>? {
  claim (result is not none) == (0 <= number < @size())
  claim if result is some(code) { code.number() == number and code.book() == self }

  if 0 <= number < @size() { Code { book: self, number } } else { none }
}

pub fn Code.book(self) -> Book<T> { @book }

pub fn Code.value(self) -> read T { @book.values()[@number] }

// The bare number, for storing. It means nothing without its book.
pub fn Code.number(self) -> Int {
  claim @book().values()[result] == @value()

  @number
}

pub fn Code.matches(self, other: Code<T>) -> Bool fails DifferentBooks {
  claim fails == (@book() != other.book())
  claim if succeeds { result == (@value() == other.value()) }

  @book.check_same(other.book)
  @number == other.number
}

// Says how this code's value ranks against the other's. An off-scale value is refused, even against
// itself.
pub fn Code.compare(self, other: Code<T>) -> Comparison
    fails DifferentBooks | NoOrder | OffScaleValue<T> {
  spec is_comparable = @book() == other.book() and @book().order == :ordered

  claim succeeds
    == (is_comparable and @book().is_on_scale(@value()) and @book().is_on_scale(other.value()))
  claim (fails DifferentBooks) == (@book() != other.book())
  claim if fails NoOrder { @book().order == :unordered }
  claim if fails OffScaleValue(off) {
    is_comparable
      and off.value == if @book().is_off_scale(@value()) { @value() } else { other.value() }
  }

  claim if succeeds { @book().ranks_as(@value(), other.value(), result) }

  @book.check_same(other.book)
  @book.check_ordered()
  if @book.has_off_scale() {
    @book.check_on_scale(@number)
    @book.check_on_scale(other.number)
  }

  compare_numbers(@number, other.number)
}

fn Book.check_same(self, other: Book<T>) fails DifferentBooks {
  if self != other { fail DifferentBooks {} }
}

fn Book.check_ordered(self) fails NoOrder {
  if @order == :unordered { fail NoOrder {} }
}

fn Book.check_on_scale(self, number: Int) fails OffScaleValue<T> {
  if @is_off_scale_at(number) { fail OffScaleValue<T> { value: @values()[number] } }
}

fn compare_numbers(a: Int, b: Int) -> Comparison {
  if a < b { :lower } else if a == b { :same } else { :higher }
}
