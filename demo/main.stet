// Two years of a survey were coded separately. This joins them, tidies the book and reports.
import codebook { Book, Column }

fn print_counts(title: Str, column: Column<Text>) {
  tally = column.tally()
  counts = column.book().values().map(value => "{value} {tally.count(value)}")
  Console.print("{title}: {counts.join(", ")}")
}

fn main() {
  // Each file has its own scale, so the number 1 is "high" in one and "low" in the other.
  old_scale = Book<Text>.new(["low", "high", "extreme"], :ordered, :closed)
  new_scale = Book<Text>.new(["zero", "low", "medium", "high"], :ordered, :closed)
  last_year = Column.from_numbers(old_scale, [0, 1, none, 1])
  this_year = Column.encode(new_scale, ["medium", "high", "zero", "medium"])

  _ = last_year.compare(this_year) catch e {
    Console.print("Refused: {e}")
    []
  }

  union = Book.unite([old_scale, new_scale])
  before = union.recodings[0].apply(last_year)
  after = union.recodings[1].apply(this_year)
  Console.print("Answers that went up: {before.compare(after).count(change => change == :lower)}")

  var answers = before
  answers.append(after)
  print_counts("United", answers)

  answers = answers.tally().trim().apply(answers)
  print_counts("Trimmed", answers)

  answers = answers.tally().lump_rare(2, "low or zero").apply(answers)
  print_counts("Lumped", answers)

  backward = Book<Text>.new(["high", "medium", "low"], :ordered, :closed)
  _ = Book.unite([old_scale, backward]) catch e { Console.print("Refused: {e}") }
}
