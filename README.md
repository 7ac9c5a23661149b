# tracelat
tracelat is a Stet package for engineers who measure storage firmware. It reads the binary trace of commands that a firmware simulator writes, and reports latency percentiles for each group of commands, such as reads and writes, along with the records that it couldn't read. It can also pool the reports of many runs, and compare two firmwares to say whether the new one is slower.

You declare the fields that you care about, which are the record's *shape*. Any that newer versions of the trace append are skipped. The main rules of decoding, counting, pooling and comparing are proved, and the printed text is only tested. [The last section](#whats-proved-and-whats-tested) says where the proofs stop.

## Summarize a trace
Set the shell variable `TRACELAT` to the full path of this package's folder, and run these commands in an empty folder. They create a program, add the package to it, and build a stand-in simulator, so that you need no trace of your own.

```sh
stet new . tool empty
stet add "$TRACELAT" perf/tracelat
stet build "$TRACELAT/demo/simulate.stet" -o tmp/simulate
```

Replace src/main.stet with this program, which reads a trace from standard input.

```stet
import io
import perf/tracelat

// A record's fields in order, from its first up to the last one that you care about.
data Command { opcode: u8, queue: u16, submit: u64, complete: u64 }

// A field is as wide as its type unless it's given a width here, in bytes.
Command is tracelat.Shape { may build; submit as 6, complete as 6 }

type Kind = read | write | flush | other

fn kind_of(command: Command) -> Kind {
  match command.opcode { 0 => :flush; 1 => :write; 2 => :read; else => :other }
}

// This is none for a command that completes before it's submitted, which is then reported.
fn latency_of(command: Command) -> u64? { command.complete.checked_sub(command.submit) }

fn main() {
  report = tracelat.analyze(io.read_stdin(), kind_of, latency_of)
  Console.print(report.summary(percents: [50, 99.9]))
  if report.groups.get(:read)?.percentile(99) is some(bucket) {
    Console.print("99% of reads took at most {bucket.high} ticks")
  }
}
```

Build it, make a trace and run it.

```sh
stet build -o tmp/main
tmp/simulate > commands.trace
tmp/main < commands.trace
```
```text
group  count          p50        p99.9
read   69948      800-803  76288-76799
write  28064    2736-2751  74752-75263
flush   1987  18816-18943  96256-96767
1 of 100000 records couldn't be read
  record 41999, at byte 1043199: no latency

99% of reads took at most 999 ticks
```

Each percentile is a *bucket*, which is a narrow range of ticks that holds the true latency. For your own traces, change the shape and the two functions, and beware of three things.

**Leave no field out before the last one that you declare,** or those after it get the wrong bytes. `skip` in the shape's line doesn't pass over bytes: it's for a field that the trace doesn't have. A `Size`, like any type that's declared on `Int`, is read as signed, so use a `u64` for an unsigned field.

**The package doesn't correct for ticks that wrap.** If they fill a u32 that wraps around, have `latency_of` return `u64(command.complete -% command.submit)`. If they're narrower than their type, wrap at their own width, or a command that spans a wrap gets a huge latency. For the 6 bytes above, that's `(command.complete -% command.submit) % (1 << 48)`.

**A trace can be damaged and still give a report that looks right.** The format has no checksum, marker or record count, and any bytes may be a real record. Zeros after a version 1 trace are counted as commands. A bad length prefix, or two traces joined into one file, can swallow records that are never reported. So analyze each trace by itself, and pool the reports.

## Is the new firmware slower?
Pool each firmware's reports, since joining traces loses records and averaging their percentiles misleads. Then compare the two pools. This `main` does that for the traces in the folders old and new, as a nightly job might. Put it in place of the first one in src/main.stet, and keep the lines above that.

```stet
fn pool_folder(folder: Path) -> tracelat.Report<Kind> {
  reports = io.list_names(folder).map(name => {
    tracelat.analyze(io.read("{folder}/{name}"), kind_of, latency_of)
  })

  tracelat.pool(reports)
}

fn main() -> u8 {
  baseline = pool_folder("old")
  candidate = pool_folder("new")
  comparison = tracelat.compare(baseline, candidate, percents: [50, 99])
  Console.print(comparison.summary().trim_end())

  var failures = List<Str>()
  if comparison.groups.any((_, group) => group.presence == :gone) {
    failures.push("a group is gone")
  }

  sides = [comparison.baseline, comparison.candidate]
  if sides.any(side => side.unreadable_count > side.record_count / 1000) {
    failures.push("too many records couldn't be read")
  }

  // p99.9 varies too much from run to run for the table's tolerance of 5 percent.
  stalls = tracelat.compare(baseline, candidate, percents: [99.9], tolerance: 100)
  if stalls.overall_verdict() == :slower { failures.push("p99.9 has more than doubled") }

  for failure in failures { io.print_error("failed: {failure}") }
  if comparison.overall_verdict() is :slower | none or not failures.is_empty() { 1 } else { 0 }
}
```
It exits with 1 if the overall verdict is slower, or if there's none because nothing was compared. It also does if a group is gone, if more than 1 in 1,000 of either side's records couldn't be read, or if any group's p99.9 has more than doubled, and it writes a line to standard error for each of those. **These thresholds are yours to change.**

These commands allow the program to read the two folders, and build it. They then run it on traces in which the new firmware's reads take 45 ticks longer.

```sh
stet needs src/main.stet --fix
stet build -o tmp/main
mkdir old new
for seed in 1 2 3; do tmp/simulate --seed $seed > old/$seed.trace; done
for seed in 4 5 6; do tmp/simulate --seed $seed --read-delay 45 > new/$seed.trace; done
tmp/main
```
```text
group  measure     baseline    candidate          change  verdict
read     count       210040       209790               -        -
read       p50      800-803      844-847  +5.1% to +5.9%   slower
read       p99      996-999    1040-1047  +4.1% to +5.2%   unsure
write    count        84015        84140               -        -
write      p50    2752-2767    2752-2767  -0.6% to +0.6%     same
write      p99    3984-3999    3984-3999  -0.4% to +0.4%     same
flush    count         5942         6067               -        -
flush      p50  18944-19071  19072-19199  +0.0% to +1.4%     same
flush      p99  29824-29951  29824-29951  -0.5% to +0.5%     same
baseline: 3 of 300000 records couldn't be read
candidate: 3 of 300000 records couldn't be read
overall: slower
```

**A verdict is about these traces, and is no test of statistical significance.** Another run of the same firmware may give another, most of all at a percentile that only a few commands lie beyond.

**The overall verdict leaves out groups that are `gone` or `new`, unreadable records, and the percentiles that you didn't ask for.** Any of those could hide slow commands, so `same` or `faster` doesn't mean that all is well. The example checks for some of that, but it can still pass:
- An overall verdict of `unsure`, which may be slower. It doesn't fail for that alone.
- Stalls of any length, if they're in no more than 1 in 1,000 of a group's commands.
- A p99.9 that has up to doubled, or a little more if its buckets leave that unsure, and a slowdown that shows only at other percentiles, such as p90.
- Slow commands that couldn't be read, if they're no more than 1 in 1,000 records.
- A new group, however slow, or a group that has lost most of its commands but not all, as when a trace stops early.
- A damaged trace whose report looks right.

## Reference
| Name | What it does |
|-|-|
| `analyze(trace, group_of, latency_of, precision, max_runs)` | Returns a trace's `Report`. It fails only with `BadHeader` |
| `analyze_chunks(next_chunk, group_of, latency_of, precision, max_runs)` | Does the same for a trace that needn't fit in memory, by calling `next_chunk` until it returns none. demo/main.stet uses it, and reads about 35 million records (850 MB) a second |
| `pool(reports, max_runs)` | Returns one `Report` for all their traces, which can be pooled again. It fails with `BadPool` if there are no reports, or over 2^56 records or traces |
| `compare(baseline, candidate, percents, tolerance)` | Returns a `Comparison` of two reports. The percentiles default to a summary's, and the tolerance to 5 percent |
| `Report` | Has a `Histogram` for each of its `groups`, the first runs of `unreadable` records, the counts of its traces (`trace_count`), of all records (`record_count`) and of the unreadable ones among them (`unreadable_count`), and `summary()` |
| `Report.count_unreadable(kind)` | Counts the unreadable records of one `ProblemKind`, listed or not: `:too_short` (whatever the length), `:invalid_value`, `:cut_off` or `:no_latency` |
| `Comparison` | Has a `GroupComparison` for each of its `groups`, the `record_count` and `unreadable_count` of its `baseline` and its `candidate`, and `summary()` |
| `Comparison.overall_verdict()` | Returns one `Verdict` for all the percentiles of all the groups, or none if no percentile was compared |
| `GroupComparison` | Has a `baseline_count`, a `candidate_count`, a `presence` (`:both`, `:gone` or `:new`) and `percentiles`. Each of those has its `percent`, the `baseline` and `candidate` buckets, and a `verdict` |
| `Histogram` | Has `total`, `buckets()`, `percentile(percent)` and `percentiles(percents)`. `buckets()` lists those in use, lowest first. A `Bucket` has a `count`, and includes both its `low` and `high` edges |
| `Decoder<Command>()` | Gives the records themselves, each with its index and byte offset. `push` each chunk and then call `end()`. After each of those, call `next()` until it returns none |

**Shapes.** A field can be a `u8`, `u16`, `u32`, `u64`, `i8`, `i16`, `i32` or `Int`, an array such as `[u8; 3]` for bytes that you don't use, or another shape. An integer's width can be from 1 byte up to its type's, and any other width stops the build. A record that breaks a `where` on the shape or on a field is reported as unreadable.

**Buckets.** With a precision of p, each latency below 2^(p + 1) has its own bucket, and each doubling after that has 2^p. The precision can be from 0 to 16, and the default of 7 keeps a bucket's width under 1% of its latencies. A percentile is the bucket of the nearest-rank latency, with no interpolation.

**Many percentiles.** Each call of `percentile` sorts the histogram's buckets, which can take a tenth of a second at precision 16. So for more than a few, as for a plot, call `percentiles(percents)`. It sorts them once, and returns a bucket for each percent in the order given, or none if the histogram is empty. A summary and a comparison do that for you.

**Unreadable records.** Those in a row that have the same problem make one run. A report lists the first `max_runs` runs, each of them whole, and only counts the rest. The limit is 1,000 unless you give another, from 0 up, and it changes nothing else in the report. To ignore some commands, give them a group of their own. If `latency_of` returns none for them, they use up the list.

A summary shows the first 20 of the listed runs, unless it's given a `max_runs` of its own, which can be any that an analysis takes, such as `Int.max_value()` for all. Its last line counts all the unreadable records that it doesn't show, as in `and 5 more (1 too short, 1 cut off, 3 no latency)`.

**Pools.** Every count adds up, and groups come in order of first appearance. A pool's precision is the lowest of its reports', and its cost follows their buckets and listed runs, not their records. It lists the runs that they list, in order, up to its own `max_runs`, which is 1,000 unless you give another. A run's `trace` counts from 0 across everything pooled, including empty traces, and its `index` and `offset` stay those within that trace. Runs from different traces never join. A summary of several traces starts each run with its trace, as in `trace 2, record 1, at byte 19: no latency`.

**Verdicts.** A latency is `:slower` if it exceeds the baseline's by more than `tolerance` percent of the baseline's, `:faster` if it falls short by more than that, and otherwise `:same`. The tolerance is from 0 to 100, with up to six decimals. A percentile is known only as a bucket, so it's `:unsure` unless every pair of latencies from the two buckets gives the same verdict. Each side keeps its own precision, and analyzing at a higher one leaves less that's unsure.

Groups come in the baseline's order, and then the candidate's other groups in its order. One that only the baseline has is `:gone`, one that only the candidate has is `:new`, and those have no percentiles. The table's change is the least and the greatest that the buckets allow, rounded outward to one decimal, or `-` if the baseline's latency is 0.

**The overall verdict** is `:slower` if any percentile of any group is slower, however many are faster. Otherwise it's `:faster` if any is faster, and otherwise `:same`. But it's `:unsure` if an unsure percentile could change that: one that may be slower, or any at all if none is faster. There's no overall verdict if the sides share no group, or you asked for no percentiles. A summary's last line gives it, as in `overall: slower`, or is `overall: -`.

**Memory.** A report grows with its groups, the buckets that they use, and the runs that it lists, which take 56 bytes each.

## The trace format
This layout defines the format. All numbers are little-endian. A trace starts with a header of 8 bytes.

| Bytes | What they hold |
|-|-|
| 0 to 3 | `CTRC` |
| 4 and 5 | The version, from 1 up |
| 6 and 7 | In version 1, the size of every record. Later versions reserve them, and they're ignored |

In version 1, the records follow back to back. From version 2 on, each has a 2-byte prefix with its length, which doesn't count the prefix.

A header is refused if it's incomplete, doesn't start with `CTRC`, has version 0, or has version 1 and a record size of 0. Any other is accepted.

## What's proved, and what's tested
These rules are proved. The claims in the source are their exact form, and fates.stet and the files whose names end in _laws.stet define the terms.
- **Decoding.** Headers are refused just as above. Each record is decoded only from the bytes inside its declared length, and the next starts right after them, wherever the chunks are cut. Appending bytes to a record that holds the whole shape doesn't change its values. Each integer type, at each width, gives the number that its bytes hold.
- **Histograms.** Every latency is in exactly one bucket, with the edges given under **Buckets**, and the counts add up to the total. A percentile's bucket holds the latency that sorting them all would find, whether you ask for one or for many.
- **Reports.** Each record is counted once, either in its own group's histogram or under its own kind of problem. Only a group with no records is left out. The listed runs are the first unreadable records, in order, and stop early only at `max_runs`. An analysis fails only if the header is bad or `next_chunk` fails.
- **Pools.** A pool's buckets and counts are those that one trace of all its records would give at its precision, in whatever steps it was pooled. It lists its reports' runs in order, up to its limit, and is refused only for the reasons above.
- **Comparisons.** A comparison has each report's own groups, counts and buckets. A verdict of slower, faster or same is the one that sorting the latencies would reach, both for a percentile and overall. It's unsure only if latencies from the compared buckets could give two different verdicts.
- **The overall verdict.** There is one just when the sides share a group and you asked for a percentile. It's slower just when some percentile's verdict is, so a slowdown near the tolerance can be unsure instead. It doesn't depend on the order of the groups or of the percentiles.

The proofs have these limits:
- **Damage.** The records are whatever the trace's bytes and lengths say they are. Nothing proves that they're the commands that the simulator wrote, or that your shape matches its layout.
- **Your shape.** The rules hold for any shape, but don't say how a record is split into fields. That each field gets its own bytes, and that a record is refused as invalid just when it breaks a `where`, is proved for the three shapes in proved.stet. One has the first example's layout. For other shapes, it's only tested.
- **Your groups.** The rules are proved for groups that are Ints. Those for a report are also proved for the demo's `Kind`.
- **Your functions** have to give the same answer for the same record, which one that reads the clock doesn't.
- **Chunks.** That `analyze_chunks` works on just the chunks that `next_chunk` returned, and doesn't call it again after none, is only tested. Its other rules are proved here only for the demo's shape and functions. `stet prove deps` in your own program proves them for any shape.
- **Size.** The rules are about calls that return. A count that overflows, or a trace of over 2^56 bytes, panics. The rules that mention sorting are for groups of up to 2^48 latencies.

The compiler refuses a width that can't work, and a grouping function that changes a record, changes a variable outside it or writes a file. test/misuse.sh checks that it does.

These things are only tested:
- The printed text of summaries, errors and comparisons, including a table's changes, its `overall:` line and the counts in a summary's last line.
- The order of the groups and the offsets of unreadable runs, including that `max_runs` changes neither.
- The defaults, such as 1,000 runs and a tolerance of 5 percent.
- The costs. A summary's or a comparison's time grows with its buckets plus its percentiles, a `Decoder`'s time and memory stay linear, and a pool's cost doesn't grow with its records. An analysis's memory in bytes is only measured by hand.
- That `stet release` accepts a program whichever of the package's calls it makes, with no proofs or settings of its own and no `Assumed` line about the package.
- The two examples. test/readme.sh runs the commands above and checks what they print, and test/nightly.sh checks the second one's exit code and `failed:` lines on good and bad runs.

To check a change to the package, run `stet prove --thorough` and then `stet test --thorough --scripts`, which also proves the claims in a fresh program. slow/release_types.sh, which you run by hand, tries releases with other shapes and groups.
