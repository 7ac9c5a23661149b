#!/bin/sh
# Runs README.md's example of comparing, which users copy as their nightly job, on good and bad runs.
set -e

. test/fresh_program.sh

build_simulator simulate

fresh_example 2
build_as nightly

fresh_program <<'END'
// Copies a version 1 trace, and multiplies each read latency of 20,000 or more by 100.
import io

fn main() {
  trace = io.read_stdin()
  var out = copy trace[..8]
  for record in trace[8..].chunks(15) {
    submit = record[3..9].load_le64_padded()
    complete = record[9..].load_le64_padded()
    is_stall = record[0] == 2 and complete >= submit + 20_000
    later = if is_stall { submit + (complete - submit) * 100 } else { complete }
    out.extend(record[..9])
    out.extend(later.le_bytes()[..6])
  }

  io.write_stdout(out)
}
END
build_as lengthen_stalls

mkdir old new

flush=0 write=1 read=2

header() { printf 'CTRC\2\0\0\0'; }

repeat() { if [ "$1" -gt 0 ]; then printf "$2%.0s" $(seq "$1"); fi; }

# Each of these writes some records, given their count, an opcode and any latency below 2^16.
timed() {
  repeat "$1" "\17\0\\$(printf %o "$2")\0\0\0\0\0\0\0\0$(printf '\\%o\\%o' $(($3 % 256)) $(($3 / 256)))\0\0\0\0"
}
backward() { repeat "$1" "\17\0\\$(printf %o "$2")\0\0\1\0\0\0\0\0\0\0\0\0\0\0"; }

gone="failed: a group is gone
"
unread="failed: too many records couldn't be read
"
doubled="failed: p99.9 has more than doubled
"

# Runs the job, and checks its overall verdict, its exit code and all of its standard error.
expect() {
  status=0
  ./nightly > printed 2> errors || status=$?
  if [ "$(tail -n 1 printed)" != "overall: $1" ] || [ $status != "$2" ] \
      || ! printf %s "$3" | cmp -s - errors; then
    printf 'expected overall: %s, exit code %s and:\n%s' "$1" "$2" "$3"
    echo "but got exit code $status and:"
    cat printed errors
    exit 1
  fi
}

# The reads all become unreadable, or come back under another opcode.
{ header; timed 1000 $read 100; timed 10 $write 50; } > old/1
{ header; backward 1000 $read; timed 10 $write 50; } > new/1
expect same 1 "$gone$unread"
{ header; timed 1000 9 100; timed 10 $write 50; } > new/1
expect same 1 "$gone"

# A new group is no reason to fail.
{ header; timed 1000 $read 100; } > old/1
{ header; timed 1000 $read 100; timed 10 $write 50; } > new/1
expect same 0

# One record in 1,000 may be unreadable, but no more, on either side.
{ header; timed 999 $read 100; backward 1 $read; } > new/1
expect same 0
{ header; timed 998 $read 100; backward 2 $read; } > new/1
expect same 1 "$unread"
mv old/1 swapped && mv new/1 old/1 && mv swapped new/1
expect same 1 "$unread"

# Only the slow reads are unreadable.
{ header; timed 900 $read 100; timed 100 $read 200; } > old/1
{ header; timed 900 $read 100; backward 100 $read; } > new/1
expect faster 1 "$unread"

# An unsure verdict is no reason to fail.
{ header; timed 1 $read 2048; } > old/1
{ header; timed 1 $read 2159; } > new/1
expect unsure 0

# Whichever groups each side has, the job passes just when there's one to compare and none is gone.
# Each side is a set of opcodes as bits, and each opcode has its own trace.
for before in 0 1 2 3 4 5 6 7; do
  for after in 0 1 2 3 4 5 6 7; do
    for opcode in $flush $write $read; do
      { header; timed $((before >> opcode & 1)) $opcode 100; } > old/$((opcode + 1))
      { header; timed $((after >> opcode & 1)) $opcode 100; } > new/$((opcode + 1))
    done

    overall=same code=0 lines=
    if [ $((before & after)) = 0 ]; then overall=- code=1; fi
    if [ $((before & ~after)) != 0 ]; then code=1 lines=$gone; fi
    expect $overall $code "$lines"
  done
done
rm old/* new/*

too_short() { repeat "$1" '\1\0\2'; }

# Each side's unreadable records count against all of its own, whatever their problem or trace.
for side in old new; do
  for problem in backward too_short; do
    for total in 10 999 1000 1999 2000 3001; do
      for bad in 0 1 2 3 4; do
        { header; timed 5000 $read 100; } | tee old/1 > new/1
        header | tee old/2 > new/2
        { header; timed $((total - bad)) $read 100; $problem $((bad / 2)) $read; } > $side/1
        { header; $problem $((bad - bad / 2)) $write; } > $side/2
        if [ $((bad * 1000)) -gt $total ]; then expect same 1 "$unread"; else expect same 0; fi
      done
    done
  done
done

# If both sides have too many, that's still one reason.
{ header; timed 1 $read 100; backward 1 $read; } | tee old/1 > new/1
expect same 1 "$unread"
rm old/* new/*

# A stall in 5 of 1,000 reads may double, but no more.
{ header; timed 1000 $read 100; } > old/1
{ header; timed 995 $read 100; timed 5 $read 200; } > new/1
expect same 0
{ header; timed 995 $read 100; timed 5 $read 201; } > new/1
expect same 1 "$doubled"

# The simulator's traces pass against themselves, but not against traces that are just headers.
for seed in 1 2 3; do ./simulate --seed $seed | tee old/$seed > new/$seed; done
expect same 0
for seed in 1 2 3; do head -c 8 old/1 > new/$seed; done
expect - 1 "$gone"

# The simulator's stalls become 100 times longer.
for seed in 1 2 3; do
  ./simulate --seed $seed --format 1 | tee old/$seed | ./lengthen_stalls > new/$seed
done
expect same 1 "$doubled"

# The same firmware passes with other seeds, though its p99.9 is noisy.
for seed in 1 2 3; do ./simulate --seed $((seed + 3)) > new/$seed; done
expect same 0
rm old/* new/*

# Whichever group stalls, the job fails just when over 1 in 1,000 of its commands take more than
# twice as long. It never fails because the baseline did.
for opcode in $flush $write $read; do
  for total in 500 1000 2000; do
    for stalls in 0 1 2 3; do
      for latency in 106 200 201 60000; do
        { header; for each in $flush $write $read; do timed $total $each 100; done; } > old/1
        { header; for each in $flush $write $read; do
          timed $((total - stalls * (each == opcode))) $each 100
        done; } > new/1
        { header; timed $stalls $opcode $latency; } > new/2
        if [ $((stalls * 1000)) -gt $total ] && [ $latency -gt 200 ]; then
          expect same 1 "$doubled"
        else
          expect same 0
        fi

        mv old swapped && mv new old && mv swapped new
        expect same 0
        rm old/* new/*
      done
    done
  done
done

# A p99.9 that's unsure at that tolerance is no reason to fail.
{ header; timed 1000 $read 1000; } > old/1
{ header; timed 995 $read 1000; timed 5 $read 2001; } > new/1
expect same 0

# Every reason that holds gets its line, in order, even beside a verdict of slower.
{ header; timed 1000 $read 100; timed 10 $write 50; } > old/1
{ header; timed 1000 $read 201; backward 10 $write; } > new/1
expect slower 1 "$gone$unread$doubled"
