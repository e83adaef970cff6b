// Holds large jobs to a limit on their work. A test counts CPU time in steps, so the result doesn't
// depend on the machine.
import codebook { Book }
import tasks

// Enough that quadratic work is far over the limit, and linear work far under it.
const count = 50_000

// This is a server's default limit for a request. An isolated task copies a Frozen value to change
// it, as a request and JavaScript do, so it also stands in for those.
const as_in_a_request = tasks.Limits { cpu: :total(250ms) }

test "a request can load a large book" {
  values = List.filled_by(count, number => number)
  book = tasks.isolated(as_in_a_request, f: () => Book<Int>.new(values, :ordered, :closed))
  expect book.values() == values
}
