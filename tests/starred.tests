// A short way to write books in tests.
import codebook { Book, Growth, Order }

// A book with a value for each word. A star marks an off-scale value, and isn't part of it.
pub fn book(words: Str, order: Order = :ordered, growth: Growth = :closed) -> Book<Text> {
  values = words.words().map(word => "{word.trim_suffix("*")}")
  off_scale = words.words().filter_map(word => "{try word.strip_suffix("*")}")
  Book<Text>.new_with_off_scale(values, order, growth, off_scale)
}
