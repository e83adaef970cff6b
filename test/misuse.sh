#!/bin/sh
# Checks that a caller's program doesn't compile if it gets around the check of two codes' books.
#
# The caller has to be a project of its own. Inside this one, `==` compiles on private fields.
set -eu

package=$PWD
caller=$(mktemp -d)
trap 'rm -rf "$caller"' EXIT
cd "$caller"
head -n 1 "$package/package.stet" > package.stet
stet add "$package" local/codebook

# Checks a program that has the statement $1 on line 12, and leaves what was said in report.txt.
compiles() {
  cat > caller.stet <<END
import local/codebook { Book, Code, Column, Recoding }

pub data Answer { code: Code<Text> }

pub fn call(
  a: Code<Text>, b: Code<Text>,
  left: Column<Text>, right: Column<Text>,
  edit code: Code<Text>, edit column: Column<Text>,
  edit book: Book<Text>, edit recoding: Recoding<Text>,
) {
  var tally = left.tally()
  $1
}
END
  stet check caller.stet > report.txt 2>&1
}

status=0

complain() {
  echo "$1"
  cat report.txt
  status=1
}

accepted() {
  compiles "$1" || complain "This should compile: $1"
}

# The error's code is checked too, so that a typing mistake can't pass for a refusal.
refused() {
  if compiles "$2" || ! grep -q "^caller.stet:12:[0-9]*: error: $1:" report.txt; then
    complain "This should be refused as $1: $2"
  fi
}

accepted '_ = (a.matches(b), a.compare(b), left.matches(right), left.compare(right))'
accepted '_ = a.book() == b.book() and a.value() == b.value()'
accepted '_ = (book.order, book.growth, recoding.source, recoding.target, recoding.table)'

# Operators, on codes and columns and on what holds them.
for operator in '==' '!=' '<' '<=' '>' '>='; do
  refused not-comparable "_ = a $operator b"
  refused not-comparable "_ = left $operator right"
done
refused not-comparable '_ = left.code(0) == right.code(0)'
refused not-comparable '_ = [a] == [b]'
refused not-comparable '_ = Answer { code: a } == Answer { code: b }'
refused not-comparable '_ = tally == right.tally()'

# Functions that compare for their caller.
refused unmet-trait '_ = [a].has(b)'
refused unmet-trait '_ = [a, b].sorted()'
refused unmet-trait '_ = Set.of([a, b])'
refused no-operator '_ = max(a, b)'

# Giving numbers another book without recoding them.
refused private-field 'code.book = book'
refused private-field 'code.number = 0'
refused private-field 'column.book = book'
refused private-field 'column.rows = left.rows'
refused private-field 'tally.book = book'
refused private-field 'tally.counts = []'
refused private-field 'recoding.source = book'
refused private-field 'recoding.target = book'
refused private-field 'recoding.table = []'

# Giving a book an order, a closed one a value, or an off-scale value a rank.
refused private-field 'book.listing = left.book().listing'
refused private-field 'book.order = :ordered'
refused private-field 'book.growth = :open'
refused not-public '_ = book.draft()'

exit $status
