#!/bin/sh
# Checks that a program which imports the package can be released, and then runs.
#
# A caller's release checks the generic code again, for the caller's own types. So it can fail even
# though this project's release passes.
set -eu

package=$PWD
caller=$(mktemp -d)
trap 'rm -rf "$caller"' EXIT
cd "$caller"
head -n 1 "$package/package.stet" > package.stet
stet add "$package" local/codebook
mkdir src

# Releases src/main.stet, and expects it to print just what's on standard input.
release_prints() {
  cat > expected.txt
  stet release
  out/main | diff expected.txt -
}

# The example in README.md.
sed -n '/^```stet$/,/^```$/p' "$package/README.md" | grep -v '^```' > src/main.stet
release_prints <<'END'
["low", "medium", "high"]
high, ?, not high, not high, high, high
END
