#!/bin/sh
# Releases fresh programs that use the package, and checks what they print. A release can refuse a
# program that `stet prove` and `stet build` accept.
set -e

. test/fresh_program.sh

build_simulator simulate
./simulate > trace

# Releases a program with README.md's declarations and the main on standard input, and runs it on
# the simulator's trace.
run_main() {
  { readme_declarations; cat; } | fresh_program
  release
  program/out/main < trace > printed
}

# Checks that it printed this line, apart from padding.
has_line() {
  tr -s ' ' < printed | grep -qxF "$1" || { echo "expected $1, but got:"; cat printed; exit 1; }
}

ends_with() {
  test "$(tail -n 1 printed)" = "$1" || { echo "expected $1 last, but got:"; cat printed; exit 1; }
}

read_percentiles="800-803 960-963 996-999 76288-76799 90624-91135"

# Only a summary, of a whole trace, of chunks and of a pool.
run_main <<'MAIN'
fn main() { Console.print(tracelat.analyze(io.read_stdin(), kind_of, latency_of).summary()) }
MAIN
has_line "read 69948 $read_percentiles"

run_main <<'MAIN'
fn main() {
  Console.print(tracelat.analyze_chunks(io.read_stdin_chunk, kind_of, latency_of).summary())
}
MAIN
has_line "read 69948 $read_percentiles"

run_main <<'MAIN'
fn main() {
  trace = io.read_stdin()
  first = tracelat.analyze(trace, kind_of, latency_of)
  second = tracelat.analyze(trace, kind_of, latency_of)
  Console.print(tracelat.pool([first, second]).summary())
}
MAIN
has_line "read 139896 $read_percentiles"
has_line "2 of 200000 records couldn't be read"

# Only several percentiles at once.
run_main <<'MAIN'
fn main() {
  report = tracelat.analyze(io.read_stdin(), kind_of, latency_of)
  if report.groups.get(:read)?.percentiles([50, 99]) is some(buckets) {
    for bucket in buckets { Console.print("{bucket.high}") }
  }
}
MAIN
printf '803\n999\n' | diff - printed

# A summary and a comparison.
run_main <<'MAIN'
fn main() {
  trace = io.read_stdin()
  fine = tracelat.analyze(trace, kind_of, latency_of, precision: 7)
  coarse = tracelat.analyze(trace, kind_of, latency_of, precision: 2)
  Console.print(fine.summary())
  Console.print(tracelat.compare(fine, coarse).summary().trim_end())
}
MAIN
has_line "read 69948 $read_percentiles"
ends_with "overall: unsure"

# A record that's a bare number, and a group that's a text.
fresh_program <<'MAIN'
import io
import perf/tracelat

fn group_of(_latency: u64) -> Text { "all" }

fn main() {
  report = tracelat.analyze(io.read_stdin(), group_of, latency => latency)
  Console.print(report.summary(percents: [50]))
  Console.print(tracelat.compare(report, report).summary().trim_end())
}
MAIN
release
printf 'CTRC\1\0\10\0' > trace
printf '\12\0\0\0\0\0\0\0\24\0\0\0\0\0\0\0\36\0\0\0\0\0\0\0\50\0\0\0\0\0\0\0' >> trace
program/out/main < trace > printed
has_line "group count p50"
has_line "all 4 20"
ends_with "overall: same"
