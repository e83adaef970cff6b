// What the example tests share.
import codebook { Book, Code, Column, Growth, Order }

// A book with a value for each word. A star marks an off-scale value, and isn't part of it.
pub fn book(words: Str, order: Order = :ordered, growth: Growth = :closed) -> Book<Text> {
  values = words.words().map(word => "{word.trim_suffix("*")}")
  off_scale = words.words().filter_map(word => "{try word.strip_suffix("*")}")
  Book<Text>.new_with_off_scale(values, order, growth, off_scale)
}

pub fn code(book: Book<Text>, value: Str) -> Code<Text> {
  book.code_of(value) else panic("the test lists the value")
}

// A column whose book is unordered and open, and lists the values as they first appear.
pub fn as_they_came(values: [Text?]) -> Column<Text> {
  Column.encode(Book<Text>.empty(:unordered, :open), values)
}

// The message that a call fails with.
pub fn refusal<R, E: Shown>(call: fn() -> R fails E) -> Text {
  _ = call() catch e { return "{e}" }
  panic("the call should have been refused")
}
