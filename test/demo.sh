#!/bin/sh
# Runs the built demo on each version of the format, and on a trace of 20 million commands.
set -e

work=$(mktemp -d)
trap 'rm -rf "$work"' EXIT
stet build demo/main.stet -o "$work/demo" > /dev/null
stet build demo/simulate.stet -o "$work/simulate" > /dev/null

# The same commands give the same report in each version, apart from their offsets.
for version in 1 2 3; do
  "$work/simulate" --format $version | "$work/demo" | sed 's/at byte [0-9]*//' > "$work/$version"
done
grep -q "^1 of 100000 records couldn't be read$" "$work/1"
cmp "$work/1" "$work/2"
cmp "$work/1" "$work/3"

"$work/simulate" --commands 20000000 | "$work/demo" > "$work/large"
grep -q "^20 of 20000000 records couldn't be read$" "$work/large"
test "$(awk '/^(read|write|flush) / { sum += $2 } END { print sum }' "$work/large")" = 19999980

# A file that was allocated in advance ends in zeros, which are many empty records but one run.
{ "$work/simulate" --commands 10; head -c 100000000 /dev/zero; } | "$work/demo" > "$work/zeros"
grep -q "^  records 10 to 50000009, at byte" "$work/zeros"

# A read and then a record that's too short, 10 million times over, are as many runs.
printf '\17\0\2\0\0\144\0\0\0\0\0\156\0\0\0\0\0\11\0\0\0\0\0\0\0\0\0\0' > "$work/pairs"
ten_times() { for _ in 0 1 2 3 4 5 6 7 8 9; do cat "$work/pairs"; done; }
for _ in 1 2 3 4 5 6; do
  ten_times > "$work/more" && mv "$work/more" "$work/pairs"
done
{ printf 'CTRC\2\0\0\0'; ten_times; } | "$work/demo" > "$work/scattered"
grep -q "^read  *10000000 " "$work/scattered"
test "$(grep -c "^  record " "$work/scattered")" = 20
test "$(tail -n 1 "$work/scattered")" = "  and 9999980 more (9999980 too short)"
