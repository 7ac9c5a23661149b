#!/bin/sh
# Checks that a user's program doesn't build if it misuses the package, and that it's told why.
set -e

mkdir -p tmp
program=tmp/misuse.stet
trap 'rm -f $program tmp/misuse tmp/misuse.log' EXIT

# Builds a program, given the width of its ticks and its grouping function. $call is how it starts
# the analysis, and $extra is the type of its last field, with any width in $extra_width and any
# declaration in $extra_lines.
extra=u8 extra_width= extra_lines=
build() {
  cat > $program <<END
import io
import tracelat

data Command { opcode: u8, ticks: u32, extra: $extra }
Command is tracelat.Shape { may build; ticks as $1$extra_width }

$extra_lines

fn main() {
  var seen = List<u8>()
  seen.push(0)
  report = tracelat.$call, $2, c => u64(c.ticks))
  Console.print("{report.record_count} {seen.size}")
}
END
  stet build $program --dev -o tmp/misuse > tmp/misuse.log 2>&1
}

accepted() {
  build "$1" "$2" || { cat tmp/misuse.log; exit 1; }
}

refused() {
  if build "$1" "$2"; then echo "this should have been refused:"; cat $program; exit 1; fi
  grep -q "$3" tmp/misuse.log || { cat tmp/misuse.log; exit 1; }
}

for call in 'analyze_chunks<Command, u8, io.Error>(io.read_stdin_chunk' \
    'analyze<Command, u8>(io.read("trace")'; do
  accepted 3 'c => c.opcode'
  refused 3 'c => { c.ticks = 0; c.opcode }' "error: immutable"
  refused 3 '(edit c) => { c.ticks = 0; c.opcode }' "error: type-mismatch"
  refused 3 'c => { seen.push(c.opcode); c.opcode }' "error: capture-edited"
  refused 3 'c => { io.save("trace", "") catch _ {}; c.opcode }' "error: effect-not-allowed"
done

refused 5 'c => c.opcode' "The width of ticks is given as 5, but its type takes 1 to 4 bytes"
refused 0 'c => c.opcode' "The width of ticks is given as 0, but its type takes 1 to 4 bytes"

extra='[u8; 0]'
refused 3 'c => c.opcode' "An array in a shape needs at least one item"

extra='[u16; 2]' extra_width=', extra as 4'
accepted 3 'c => c.opcode'
extra_width=', extra as 3'
refused 3 'c => c.opcode' "The width of extra is given as 3, but its type takes 4 bytes"

# A record's fields need all its bytes, so its line can't say that it takes fewer.
extra=Part extra_width=', extra as 2'
extra_lines='data Part { a: u16, b: u16 }
Part is tracelat.Shape { may build; min_width = 2 }'
refused 3 'c => c.opcode' 'has nothing for `'

# A width only means something to the load that it was written for. So whatever kind of type a line
# is for, it can't give either width and keep the package's load.
extra_width=
for part in 'data Part { a: u16, b: u16 }' 'type Part = distinct u32' \
    'type Part = u32 where it > 0'; do
  for member in width min_width; do
    for bytes in 0 3 5; do
      extra_lines="$part
Part is tracelat.Shape { may build; $member = $bytes }"
      refused 3 'c => c.opcode' 'has nothing for `'
    done
  done
done

# With a load of its own, it can.
extra_width=', extra as 2'
extra_lines='data Part { a: u64 }
Part is tracelat.Shape {
  width = 4
  min_width = 2

  fn load(bytes: [u8]) -> Part? { Part { a: bytes.load_le64_padded() } }
}'
accepted 3 'c => c.opcode'
