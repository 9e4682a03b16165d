#!/bin/sh
# Adds the package to a new program, and runs the README's example there. Code can pass every other
# check here, and still not compile as a dependency.
set -eu

package=$PWD
scratch=$(mktemp -d)
trap 'rm -rf "$scratch"' EXIT

stet new "$scratch/example" tool empty
cd "$scratch/example"
stet add "$package" race/laps
rm -f src/main.tests
awk '/^```/ { is_example = /stet/; next } is_example' "$package/README.md" > src/main.stet
awk '{ print } /^limits/ { print "  may edit laps.png" }' package.stet > limited
mv limited package.stet

test "$(stet run src/main.stet)" = "lap 3 is the most unusual
above from 3 to 105 m, by 70 bar
below from 109 to 205 m, by 20 bar
above from 215 to 290 m, by 20 bar"
test -s laps.png
