#!/bin/sh
# A new failure that holds a value has to join the test of how messages show their values.
set -eu

for failure in $(sed -n 's/^\(pub \)\{0,1\}\([A-Za-z]*\)<.* is Shown .*/\2/p' parts/*.stet); do
  grep -q "{$failure<T>" tests/shown_values.tests || { echo "No test shows a $failure."; exit 1; }
done
