# Reviews

## 2027-01-07, of 9b13f99
One bug was found, and it's about time. No answer broke SPEC.md, README.md or NOTES.md.

### Bug: many percentiles at a high precision take minutes
**Input.** Two traces of 5 million commands (40 MB each), with latencies from 16 µs to 67 ms in
nanosecond ticks. They're analyzed at precision 16, since README.md says that a higher one leaves
less that's unsure, and compared at every tenth of a percent, as for a plot. Build this with
`stet build`.

```stet
import random
import tracelat

fn report_of(seed: u64) -> tracelat.Report<Int> {
  var trace = concat(["CTRC", [1, 0, 8, 0]]), rng = random.new(seed)
  for _ in 0..5_000_000 {
    base = 1 << rng.between(14, 25)
    trace.put_le64(u64(base + rng.below(base)))
  }

  tracelat.analyze(trace, (_: u64) => 0, n => n, precision: 16)
}

fn main() {
  percents = List.filled_by(1000, i => tracelat.Percent.units((i + 1) * 100_000))
  Console.print(tracelat.compare(report_of(1), report_of(2), percents).summary())
}
```

**The right answer** comes in a second or two. Making and analyzing both traces takes 1.1 s, and a
caller gets the same 2,000 buckets from `buckets()` in 0.2 s.

**What it did.** `compare` took 157 s, and one report's `summary(percents)` took 81 s. The buckets
were right. The time grows with the number of percentiles: a summary of 5 takes 0.4 s, and one of
100 takes 7.8 s. Comparing at the 1,000 takes 5.6 s at precision 12, and 0.08 s at the default of 7.

### For the owner to decide
README.md or NOTES.md names each of these gaps, so none counts as a bug. In the first four,
README.md's example of comparing exits with 0, and a nightly job would pass.

1. **A run that's mostly broken is `same`.** The baseline has 1,000 reads and 10 writes. In the
   candidate, every read completes before it's submitted. It prints `1000 of 1010 records couldn't
   be read` and `overall: same`. It's also `same` if the reads come back under another opcode and
   10,000 times slower, or if the trace stops after its first record. Should a group that's gone, or
   more unreadable records, fail the job?
2. **A slowdown just past the tolerance is `unsure`.** A read of 2048 against one of 2159 is 5.4%
   slower. The last ticket would call that `same` overall. See NOTES.md's questions 1 and 2.
3. **Zeros after a version 1 trace can turn slower into `faster`.** 1,000 flushes of 100 against
   1,000 of 200, followed by 3 MB of zeros as in a file that was allocated in advance, give
   `overall: faster` with no unreadable records. Only the count of 201,000 shows it.
4. **Two traces joined into one file can hide the second.** One like the baseline, joined to one
   with 1,000 reads that are 9 times slower, gives `1 of 1011 records couldn't be read` and
   `overall: same`.
5. **A bad length prefix can lose records with no warning.** In the simulator's version 2 trace,
   changing the first prefix from 15 to 51015 loses 3,000 records, and none of them is reported.
6. **A field that's left out gives wrong latencies with no warning.** Without `queue`, or with
   `skip queue`, the demo's median read is 52,428,800 ticks and not 800.

### What was tried
- 6,000 random pools and comparisons of 400 traces, against a model in Python that sorts the
  latencies. Every printed line matched, apart from padding, which wasn't compared. They covered both
  framings, each kind of problem, records of 0 to 65,535 bytes, fields that look like a header, chunks
  from 0 bytes up, every precision, both limits on runs, ties, latencies of 0 and near 2^64, and
  percents and tolerances from 0 to 100.
- 40 shapes: nested, generic, refined, distinct, empty, with private fields, with a `load` of their
  own, with arithmetic in a `where`, and with arrays of up to 70,000 bytes. Each decoded as declared
  or stopped the build.
- Grouping functions that change a shared value, call a port that edits, or write to standard
  output. None builds. Groups that are tuples, records, empty text, or text with a newline.
- A `Decoder` that's pushed more after a bad header, or ended twice.
- README.md's example of comparing, in a fresh program, with an empty file, an empty folder and the
  same trace twice.
- A million groups whose keys share their low bits, 10,000 pools made one step at a time, and a pool
  of 2^56 records. Each took a few seconds at most. The demo read 20 million records in 0.6 s.
