# Reviews

## 2027-01-07, of 9b13f99
One bug was found, and it's about time. No answer broke SPEC.md, README.md or NOTES.md.

### Bug: many percentiles at a high precision take minutes
**Input.** Two traces of 5 million commands (40 MB each), with latencies from 16 µs to 67 ms in
nanosecond ticks. They're analyzed at precision 16, since README.md says that a higher one leaves
less that's unsure, and compared at every tenth of a percent, as for a plot. Build this with
`stet build`.

```stet
import random
import tracelat

fn report_of(seed: u64) -> tracelat.Report<Int> {
  var trace = concat(["CTRC", [1, 0, 8, 0]]), rng = random.new(seed)
  for _ in 0..5_000_000 {
    base = 1 << rng.between(14, 25)
    trace.put_le64(u64(base + rng.below(base)))
  }

  tracelat.analyze(trace, (_: u64) => 0, n => n, precision: 16)
}

fn main() {
  percents = List.filled_by(1000, i => tracelat.Percent.units((i + 1) * 100_000))
  Console.print(tracelat.compare(report_of(1), report_of(2), percents).summary())
}
```

**The right answer** comes in a second or two. Making and analyzing both traces takes 1.1 s, and a
caller gets the same 2,000 buckets from `buckets()` in 0.2 s.

**What it did.** `compare` took 157 s, and one report's `summary(percents)` took 81 s. The buckets
were right. The time grows with the number of percentiles: a summary of 5 takes 0.4 s, and one of
100 takes 7.8 s. Comparing at the 1,000 takes 5.6 s at precision 12, and 0.08 s at the default of 7.

### For the owner to decide
README.md or NOTES.md names each of these gaps, so none counts as a bug. In the first four,
README.md's example of comparing exits with 0, and a nightly job would pass.

1. **A run that's mostly broken is `same`.** The baseline has 1,000 reads and 10 writes. In the
   candidate, every read completes before it's submitted. It prints `1000 of 1010 records couldn't
   be read` and `overall: same`. It's also `same` if the reads come back under another opcode and
   10,000 times slower, or if the trace stops after its first record. Should a group that's gone, or
   more unreadable records, fail the job?
2. **A slowdown just past the tolerance is `unsure`.** A read of 2048 against one of 2159 is 5.4%
   slower. The last ticket would call that `same` overall. See NOTES.md's questions 1 and 2.
3. **Zeros after a version 1 trace can turn slower into `faster`.** 1,000 flushes of 100 against
   1,000 of 200, followed by 3 MB of zeros as in a file that was allocated in advance, give
   `overall: faster` with no unreadable records. Only the count of 201,000 shows it.
4. **Two traces joined into one file can hide the second.** One like the baseline, joined to one
   with 1,000 reads that are 9 times slower, gives `1 of 1011 records couldn't be read` and
   `overall: same`.
5. **A bad length prefix can lose records with no warning.** In the simulator's version 2 trace,
   changing the first prefix from 15 to 51015 loses 3,000 records, and none of them is reported.
6. **A field that's left out gives wrong latencies with no warning.** Without `queue`, or with
   `skip queue`, the demo's median read is 52,428,800 ticks and not 800.

### What was tried
- 6,000 random pools and comparisons of 400 traces, against a model in Python that sorts the
  latencies. Every printed line matched, apart from padding, which wasn't compared. They covered both
  framings, each kind of problem, records of 0 to 65,535 bytes, fields that look like a header, chunks
  from 0 bytes up, every precision, both limits on runs, ties, latencies of 0 and near 2^64, and
  percents and tolerances from 0 to 100.
- 40 shapes: nested, generic, refined, distinct, empty, with private fields, with a `load` of their
  own, with arithmetic in a `where`, and with arrays of up to 70,000 bytes. Each decoded as declared
  or stopped the build.
- Grouping functions that change a shared value, call a port that edits, or write to standard
  output. None builds. Groups that are tuples, records, empty text, or text with a newline.
- A `Decoder` that's pushed more after a bad header, or ended twice.
- README.md's example of comparing, in a fresh program, with an empty file, an empty folder and the
  same trace twice.
- A million groups whose keys share their low bits, 10,000 pools made one step at a time, and a pool
  of 2^56 records. Each took a few seconds at most. The demo read 20 million records in 0.6 s.

## 2027-01-07, of 6092d7f
No new bug was found. The code is as it was for the review above, so that one's bug is still open.

### For the owner to decide
These are other gaps than those above. README.md names each of the first five, or it follows from
what README.md says, so none counts as a bug.

1. **Stalls that are 100 times longer pass the nightly example.** Take the simulator's traces for
   seeds 1 to 3, and multiply each read latency of 20,000 or more by 100. That's 1,028 of 210,040
   reads, and the slowest goes from about 90,000 ticks to 9 million. README.md's example asks only
   for p50 and p99, so it prints `overall: same` and exits with 0. Should it ask for a higher one?
2. **With the default percentiles, a firmware is often slower than itself.** Of 20 pairs of the
   simulator's traces that differ only in their seeds (1 to 40), 10 were `slower` overall, 7
   `faster`, 2 `unsure` and 1 `same`. At p50 and p99, 19 were `same` and 1 `unsure`. So the defaults
   don't suit a nightly job on traces of 100,000 commands, and they're no cure for the gap above.
3. **Losing the slow commands gives `faster`.** The shape is `{ opcode: u8, ticks: Size }` with
   `ticks as 2`. Each side has 500 reads of 20,000, and 500 more go from 30,000 to 40,000. A `Size`
   is signed, so those become unreadable, and it prints `500 of 1000 records couldn't be read` and
   `overall: faster`.
4. **README.md's function for ticks that wrap hides a bad record.** The simulator's default trace
   has a write that completes one tick before it's submitted. With that function, no record is
   unreadable, and the writes' p100 is about 2^48 ticks and not 92,160 to 92,671.
5. **One coarse report blurs a whole pool, even if it's empty.** Reads that take 200 ticks longer
   are 25% slower at p50. Pooled with a header that was analyzed at precision 0, they're `unsure`.
6. **A limit on runs that `analyze` takes can panic at a call of `summary`.** There `max_runs` is a
   `Size`, and not a `RunLimit`. A variable that holds `Int.max_value()`, to mean all, builds and
   then stops with `not a valid Size`. Written in the call, it doesn't build. `1 << 56` works. The
   signature says so, but README.md doesn't.
7. **The nightly example doesn't say which file is bad.** With a text file among the traces, it
   prints only `this isn't a command trace, since it doesn't start with CTRC`. It exits with 1, as
   it does for `slower`.

### What was tried
- 120 random shapes, with 300 records each, in optimized builds against a decoder in Python. They
  nested records, tuples, arrays, and refined and distinct numbers, at random widths that were given
  in any order. Every value, problem, index and offset matched.
- Shapes inside a refined type, a distinct one, a `Box` or a `Frozen`, and a refinement of a type
  with a big-endian `load`. Each kept its widths and its `load`. A width that's given twice or on a
  wrapper's line stops the build, as does changing a report's histograms or runs.
- `stet release` of both of README.md's examples in a fresh program. A release and `stet prove deps`
  with a nested shape and groups that are Texts.
- A library on top of the package, built for Python, JavaScript and Wasm. All three printed the same
  for 2,000 summaries and comparisons, with groups near 2^53 and latencies up to 2^64 - 1. Python's
  build refuses an export that names `Precision` or `BadHeader`, so it needs types of its own.
- The nightly example with odd names of files, links, a pipe and a folder among the traces. No trace
  was passed over silently. A link to another trace in the folder counts it twice.
- A trace of 9 GB with 4.5 billion records. Its indexes and offsets were right, and it took 13 MB. So
  did 10 million runs at the default limit. Listing them all took 56 bytes each.
- A `next_chunk` that fails at each byte, chunks of one byte, and a `Decoder` with a backlog of a
  million records. 32 analyses in tasks with a shape of 65,000 bytes, against the same in turn.
- A million groups that are Texts, tuples, arrays or numbers that differ only in their high bits,
  each in under a second. Groups that are optional, or text with wide or control characters.
