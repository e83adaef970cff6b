#!/bin/sh
# Checks that a program which imports the package can be released, and then runs.
#
# A caller's release checks the generic code again, for the caller's own types. So it can fail even
# though this project's release passes.
set -eu

package=$PWD
caller=$(mktemp -d)
trap 'rm -rf "$caller"' EXIT
cd "$caller"
head -n 1 "$package/package.stet" > package.stet
stet add "$package" local/codebook
mkdir src

# Releases src/main.stet, and expects it to print just what's on standard input.
release_prints() {
  cat > expected.txt
  stet release
  out/main | diff expected.txt -
}

# Prints the example in README.md that has the number $1, counting from 1.
readme_example() {
  awk -v wanted="$1" '/^```$/ { on = 0 } on; /^```stet$/ { on = ++seen == wanted }' "$package/README.md"
}

readme_example 1 > src/main.stet
release_prints <<'END'
["low", "medium", "high"]
high, ?, not high, not high, high, high
END

readme_example 2 > src/main.stet
release_prints <<'END'
low, medium, high, refused, unsure
not high, high, refused, unsure
lower, ?, higher, ?
END

readme_example 3 > src/main.stet
release_prints <<'END'
high, ?, refused
END

readme_example 4 > src/main.stet
release_prints <<'END'
low < high < medium
guessed high < medium
low < medium < high
END

readme_example 5 > src/main.stet
release_prints <<'END'
XS < S < M < L
M, small, M, ?, small, L, L
["extreme", "S", "M", "L"], unordered
END

readme_example 6 > src/main.stet
release_prints <<'END'
["other", "medium", "high"], off-scale: []
["medium", "high", "other"], off-scale: ["other"]
END

readme_example 7 > src/main.stet
release_prints <<'END'
poor < good < great
great, ?, good, poor
END

# Every call, on types that the package's own proofs don't use.
cat > src/main.stet <<'END'
import local/codebook { Book, Column, Guess, Tally }

fn use_every_call<T: Key + Copy + Owned>(low: T, medium: T, high: T) -> Text {
  missing: T? = none
  var growing = Book<T>.empty(:ordered, :open)
  growing.add(low)
  var first = Column.encode(growing, [some(low), missing])
  first.push(some(high))
  scale = Book<T>.new([low, medium, high], :ordered, :closed)
  second = Column.from_numbers(scale, [1, 2])
  survey = Book<T>.new_with_off_scale([low, medium, high], :ordered, :open, [low])

  union = Book.unite([first.book(), second.book()])
  var column = Column<T>.new(union.book)
  column.append(union.recodings[0].apply(first))
  column.append(union.recodings[1].apply(second))
  column = column.tally().trim().apply(column)

  var tally = Tally<T>.new(column.book())
  tally.add(column)
  lumping = tally.lump_rare(2, low)
  top = lumping.apply_to_code(column.code(4) else panic("the row has a value"))
  bottom = lumping.target.code_at(0) else panic("the book has two values")
  checks = [
    top.compare(bottom) == :higher and not top.matches(bottom),
    top.value() == high and top.number() == 1 and top.book() == lumping.target,
    column.compare(column)[0] == :same and column.matches(column)[1] is none,
    column.size() == 5 and column.values()[1] is none and column.value(1) is none,
    tally.count(high) == 2 and tally.book().values() == [low, medium, high],
    scale.size() == 3 and scale.has(low) and scale.code_of(low) is not none,
    scale.lump([medium], high).becomes(medium) == high,
    scale.rename([(medium, medium)]).target == scale,
    Book.unite([growing, Book<T>.new([high], :ordered, :closed)]).guesses == [Guess { lower: low, higher: high }],
    scale.recoding_to(growing).table == [0, none, none],
    survey.is_off_scale(low) and survey.off_scale_values() == [low] and survey != scale,
    Book.unite([survey]).book.values() == [medium, high, low],
    survey.lump([high], low).target.off_scale_values() == [low],
  ]

  "{lumping.apply(column).numbers().map(number => number else -1)} {checks.count(ok => not ok)} wrong"
}

type Price = Decimal(2)
type Reply = no | maybe(Text) | yes

fn main() {
  Console.print(use_every_call<Price>(0.01, 0.02, 0.03) catch _ { "refused" })
  Console.print(use_every_call<Reply>(:no, :maybe("later"), :yes) catch _ { "refused" })
  Console.print(use_every_call<Int?>(none, 0, 1) catch _ { "refused" })
}
END

# A call that's added to the package has to be added here too.
for call in $(sed -n 's/^pub fn [A-Za-z]*\.\([a-z_]*\).*/\1/p' "$package"/parts/*.stet); do
  grep -q "\.$call(" src/main.stet || { echo "The program doesn't call $call."; exit 1; }
done

release_prints <<'END'
[0, -1, 1, 0, 1] 0 wrong
[0, -1, 1, 0, 1] 0 wrong
[0, -1, 1, 0, 1] 0 wrong
END
