#!/bin/sh
# Adds the package to a fresh program, as README.md says to, and runs README.md's examples there.
# An importer doesn't get proofs/found/, so a claim that passes here can still fail for them.
set -e

package=$PWD
work=$(mktemp -d)
trap 'rm -rf "$work"' EXIT

. test/readme_block.sh

stet build demo/simulate.stet --dev -o "$work/simulate" > /dev/null

stet new "$work/program" tool empty > /dev/null
cd "$work/program"
stet add "$package" perf/tracelat
readme_block stet 1 > src/main.stet
stet prove deps
stet prove
stet build --dev -o "$work/example"

"$work/simulate" | "$work/example" > "$work/printed"
readme_block text 1 | diff - "$work/printed"

# The second example has the first one's declarations, and exits with 1 since reads are slower.
{ readme_block stet 1 | sed '/^fn main/,$d'; readme_block stet 2; } > src/main.stet
stet needs src/main.stet --fix
stet prove
stet build --dev -o "$work/example"

mkdir -p tmp
cp "$work/simulate" tmp/simulate
readme_block sh 1 | sh -e
status=0
"$work/example" > "$work/printed" 2> "$work/errors" || status=$?
readme_block text 2 | diff - "$work/printed"
test ! -s "$work/errors"
test $status = 1

# It also exits with 1 if the new firmware's traces are just headers, so that nothing is compared.
for seed in 4 5 6; do head -c 8 old/1.trace > new/$seed.trace; done
status=0
"$work/example" > "$work/printed" 2> "$work/errors" || status=$?
test "$(tail -n 1 "$work/printed")" = "overall: -"
test "$(cat "$work/errors")" = "failed: a group is gone"
test $status = 1

# It exits with 0 if they're the old firmware's.
rm new/*.trace
cp old/*.trace new
"$work/example" > "$work/printed"
test "$(tail -n 1 "$work/printed")" = "overall: same"

# A user's functions may read a port, though the package's claims then say nothing about them.
cat > src/main.stet <<'END'
import io
import perf/tracelat

fn main() {
  report = tracelat.analyze_chunks(io.read_stdin_chunk, (n: u8) => n, _ => u64.of(Clock.now().ms()))
  Console.print(report.summary())
}
END
stet prove
