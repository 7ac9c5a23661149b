#!/bin/sh
# Checks that a user's program doesn't build if it misuses the package, and that it's told why.
set -e

mkdir -p tmp
program=tmp/misuse.stet
trap 'rm -f $program tmp/misuse tmp/misuse.log' EXIT

# Builds a program, given the width of its ticks and its grouping function.
build() {
  cat > $program <<END
import io
import tracelat

data Command { opcode: u8, ticks: u32 }
Command is tracelat.Shape { may build; ticks as $1 }

fn main() {
  var seen = List<u8>()
  seen.push(0)
  report = tracelat.analyze<Command, u8>(io.read("trace"), $2, c => u64(c.ticks))
  Console.print("{report.record_count} {seen.size}")
}
END
  stet build $program --dev -o tmp/misuse > tmp/misuse.log 2>&1
}

refused() {
  if build "$1" "$2"; then echo "this should have been refused: $1, $2"; exit 1; fi
  grep -q "$3" tmp/misuse.log || { cat tmp/misuse.log; exit 1; }
}

build 3 'c => c.opcode' || { cat tmp/misuse.log; exit 1; }

refused 3 'c => { c.ticks = 0; c.opcode }' "error: immutable"
refused 3 '(edit c) => { c.ticks = 0; c.opcode }' "error: type-mismatch"
refused 3 'c => { seen.push(c.opcode); c.opcode }' "error: capture-edited"
refused 3 'c => { io.save("trace", "") catch _ {}; c.opcode }' "error: effect-not-allowed"
refused 5 'c => c.opcode' "The width of ticks is given as 5, but its type takes 1 to 4 bytes"
refused 0 'c => c.opcode' "The width of ticks is given as 0, but its type takes 1 to 4 bytes"
