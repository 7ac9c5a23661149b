#!/bin/sh
# Adds the package to a fresh program, as README.md says to, and runs README.md's example there.
# An importer doesn't get proofs/found/, so a claim that passes here can still fail for them.
set -e

package=$PWD
work=$(mktemp -d)
trap 'rm -rf "$work"' EXIT

# Prints README.md's block of code in the given language.
readme_block() {
  sed -n "/^\`\`\`$1\$/,/^\`\`\`\$/p" "$package/README.md" | sed '1d;$d'
}

stet build demo/simulate.stet --dev -o "$work/simulate" > /dev/null

stet new "$work/program" tool empty > /dev/null
cd "$work/program"
stet add "$package" perf/tracelat
readme_block stet > src/main.stet
stet prove deps
stet prove
stet build --dev -o "$work/example"

"$work/simulate" | "$work/example" > "$work/printed"
readme_block text | diff - "$work/printed"

# A user's functions may read a port, though the package's claims then say nothing about them.
cat > src/main.stet <<'END'
import io
import perf/tracelat

fn main() {
  report = tracelat.analyze_chunks(io.read_stdin_chunk, (n: u8) => n, _ => u64.of(Clock.now().ms()))
  Console.print(report.summary())
}
END
stet prove
