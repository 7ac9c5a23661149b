#!/bin/sh
# Proves the package's claims in fresh programs. An importer doesn't get proofs/found/, so a claim
# that passes here can still fail for them.
set -e

. test/fresh_program.sh

fresh_example 1
(cd program && stet prove deps && stet prove)

fresh_example 2
(cd program && stet prove)

# A user's functions may read a port, though the package's claims then say nothing about them.
fresh_program <<'END'
import io
import perf/tracelat

fn main() {
  report = tracelat.analyze_chunks(io.read_stdin_chunk, (n: u8) => n, _ => u64.of(Clock.now().ms()))
  Console.print(report.summary())
}
END
(cd program && stet prove)
