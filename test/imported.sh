#!/bin/sh
# Adds the package to a new program, runs the README's example there, and expects the README's
# output. Code can pass every other check here, and still not compile as a dependency.
set -eu

package=$PWD
scratch=$(mktemp -d)
trap 'rm -rf "$scratch"' EXIT

# Prints the README's block of one kind.
block() {
  awk -v fence="\`\`\`$1" '/^```/ { is_inside = $0 == fence; next } is_inside' "$package/README.md"
}

stet new "$scratch/example" tool empty
cd "$scratch/example"
stet add "$package" race/laps
rm -f src/main.tests
block stet > src/main.stet
awk '{ print } /^limits/ { print "  may edit laps.png" }' package.stet > limited
mv limited package.stet

test -n "$(block text)"
test "$(stet run)" = "$(block text)"
test -s laps.png
