#!/bin/sh
# Runs the built demo on each version of the format, and on a trace of 20 million commands.
set -e

work=$(mktemp -d)
trap 'rm -rf "$work"' EXIT
stet build demo/main.stet -o "$work/demo" > /dev/null
stet build demo/simulate.stet -o "$work/simulate" > /dev/null

# The same commands give the same report in each version, apart from their offsets.
for version in 1 2 3; do
  "$work/simulate" --format $version | "$work/demo" | sed 's/at byte [0-9]*//' > "$work/$version"
done
grep -q "^1 of 100000 records couldn't be read$" "$work/1"
cmp "$work/1" "$work/2"
cmp "$work/1" "$work/3"

"$work/simulate" --commands 20000000 | "$work/demo" > "$work/large"
grep -q "^20 of 20000000 records couldn't be read$" "$work/large"
test "$(awk '/^(read|write|flush) / { sum += $2 } END { print sum }' "$work/large")" = 19999980

# A file that was allocated in advance ends in zeros, which are many empty records but one run.
{ "$work/simulate" --commands 10; head -c 100000000 /dev/zero; } | "$work/demo" > "$work/zeros"
grep -q "^  records 10 to 50000009, at byte" "$work/zeros"
