// Pools of reports, with README.md's shape and functions.

import ./helpers { Kind, SmallCount, backward, counts_by_kind, good, report_of, short, timed }
import ./tracelat { BadPool, Bucket, Precision, Report, Unreadable, pool }

const trace_a = [timed(:read, 10), timed(:read, 1000), timed(:read, 1003), timed(:flush, 7)]
const trace_b = [timed(:write, 20), timed(:read, 1004), timed(:read, 900)]
const trace_x = [good, short, short]
const trace_y = [short, backward, good]

test "a pool adds up its reports at the lowest of their precisions" {
  pooled = pool([report_of(trace_a, precision: 10), report_of(trace_b, precision: 7)])
  expect pooled.precision == 7 and pooled.trace_count == 2 and pooled.record_count == 7
  expect pooled.groups[:read].buckets() == [
    Bucket { low: 10, high: 10, count: 1 },
    Bucket { low: 900, high: 903, count: 1 },
    Bucket { low: 1000, high: 1003, count: 2 },
    Bucket { low: 1004, high: 1007, count: 1 },
  ]

  expect pooled.groups[:read].percentile(50) == Bucket { low: 1000, high: 1003, count: 2 }

  coarse = pool([report_of(trace_a, precision: 10), report_of(trace_b, precision: 2)])
  expect coarse.groups[:read].buckets()
    == [Bucket { low: 10, high: 11, count: 1 }, Bucket { low: 896, high: 1023, count: 4 }]
}

test "a pool's groups come in order of first appearance" {
  a = report_of(trace_a, precision: 10)
  b = report_of(trace_b)
  expect pool([a, b]).groups.keys() == [:read, :flush, :write]
  expect pool([b, a]).groups.keys() == [:write, :read, :flush]
}

test "each run says which trace it's in, and an empty trace counts" {
  (x, empty, y) = (report_of(trace_x), report_of([]), report_of(trace_y))
  pooled = pool([x, empty, y])
  expect pooled.trace_count == 3 and pooled.count_in(:read) == 2
  expect pooled == pool([x, pool([empty, y])])
  expect pooled.unreadable == [
    Unreadable { trace: 0, index: 1, offset: 25, count: 2, problem: :too_short(9, 15) },
    Unreadable { trace: 2, index: 0, offset: 8, count: 1, problem: :too_short(9, 15) },
    Unreadable { trace: 2, index: 1, offset: 19, count: 1, problem: :no_latency },
  ]

  expect pool([x, empty, y], max_runs: 1).unreadable == pooled.unreadable[..1]
}

test "runs from different traces don't join, even if their record numbers do" {
  pooled = pool([report_of([short]), report_of([good, short])])
  expect pooled.unreadable.map(run => (run.trace, run.index, run.count)) == [(0, 0, 1), (1, 1, 1)]
}

test "a pool lists only the runs that its reports list, and counts them all" {
  pooled = pool([report_of(trace_x, max_runs: 0), report_of(trace_y)])
  expect pooled.unreadable.map(run => (run.trace, run.index)) == [(1, 0), (1, 1)]
  expect counts_by_kind(pooled) == [3, 0, 0, 1]
}

test "the pool of one report equals it" { expect pool([report_of(trace_y)]) == report_of(trace_y) }

test "a summary of several traces starts each run with its trace" {
  reports = [report_of(trace_x), report_of([]), report_of(trace_y)]
  expect pool(reports).summary().ends_with("""
    4 of 6 records couldn't be read
      trace 0, records 1 to 2, at byte 25: a length of 9, where the shape needs 15
      trace 2, record 0, at byte 8: a length of 9, where the shape needs 15
      trace 2, record 1, at byte 19: no latency

    """)
  expect pool(reports, max_runs: 1).summary().ends_with("""
    4 of 6 records couldn't be read
      trace 0, records 1 to 2, at byte 25: a length of 9, where the shape needs 15
      and 2 more (1 too short, 1 no latency)

    """)
}

test "a pool's summary counts the runs that its reports didn't list" {
  expect pool([report_of(trace_x, max_runs: 0), report_of(trace_y)]).summary().ends_with("""
      trace 1, record 1, at byte 19: no latency
      and 2 more (2 too short)

    """)
}

test "a summary names traces only if there are several, even empty ones" {
  y = report_of(trace_y)
  expect not pool([y]).summary().contains("trace")
  expect pool([y, report_of([])])
    .summary()
    .ends_with("  trace 0, record 1, at byte 19: no latency\n")
}

test "a run that's printed by itself doesn't name its trace" {
  pooled = pool([report_of([]), report_of([backward])])
  expect pooled.unreadable.map(run => (run.trace, "{run}"))
    == [(1, "record 0, at byte 8: no latency")]
  expect pooled.summary().ends_with("\n  trace 1, record 0, at byte 8: no latency\n")
}

test "pooling no reports is refused" {
  expect pool(List<Report<Kind>>()) fails BadPool.no_reports
  expect "{BadPool.no_reports}" == "there are no reports to pool"
}

fn doubled(take report: Report<Kind>, times: Int) -> Report<Kind> {
  var pooled = report
  for _ in 0..times { pooled = pool([pooled, pooled]) }
  pooled
}

test "a pool's cost doesn't follow its records" {
  pooled = doubled(report_of([good, short]), times: 40)
  expect pooled.trace_count == 1_099_511_627_776 and pooled.count_in(:read) == 1_099_511_627_776
  expect pooled.count_unreadable(:too_short) == 1_099_511_627_776
  expect pooled.unreadable.size == 1000
  expect pooled.unreadable.last()
    == Unreadable { trace: 999, index: 1, offset: 25, count: 1, problem: :too_short(9, 15) }
}

test "a pool is refused only if a count can't hold its records or its traces" {
  most_records = doubled(report_of([good, good]), times: 55)
  expect most_records.groups[:read].percentile(99.9) == Bucket { low: 10, high: 10, count: 1 << 56 }
  expect pool([most_records, report_of([])]).record_count == 1 << 56
  expect pool([most_records, report_of([short])]) fails BadPool.too_large
  expect pool(List.filled(200, most_records)) fails BadPool.too_large

  most_traces = doubled(report_of([]), times: 56)
  expect most_traces.trace_count == 1 << 56
  expect pool([most_traces, report_of([])]) fails BadPool.too_large
  expect "{BadPool.too_large}" == "a pool can't cover more than 2^56 records or traces"
}

type DrawnRecord = command(Kind, u32) | too_short | no_latency

data Analysis { records: List<DrawnRecord>, precision: Precision, max_runs: SmallCount }

fn DrawnRecord.bytes(self) -> List<u8> {
  match self {
    :command(kind, latency) => timed(kind, latency)
    :too_short => short
    :no_latency => backward
  }
}

fn Analysis.report(self) -> Report<Kind> {
  report_of(@records.map(DrawnRecord.bytes), @precision, @max_runs)
}

test "a pool counts what one trace of all its records would, in whatever steps it's made" (
  first: Analysis,
  rest: [Analysis],
  step: SmallCount,
  max_runs: SmallCount,
) {
  analyses = [first] + rest
  reports = analyses.map(analysis => analysis.report())
  pooled = pool(reports, max_runs)
  expect pooled == pool(reports.chunks(step + 1).map(chunk => pool(chunk)), max_runs)
  expect pooled.trace_count == analyses.size
  expect pooled.precision == analyses.map(analysis => analysis.precision).min()

  whole = report_of(
    analyses.flat_map(analysis => analysis.records.map(DrawnRecord.bytes)),
    pooled.precision,
  )
  expect pooled.groups == whole.groups and pooled.groups.keys() == whole.groups.keys()
  expect pooled.record_count == whole.record_count
  expect pooled.unreadable_count == whole.unreadable_count
  expect counts_by_kind(pooled) == counts_by_kind(whole)

  var runs = List<Unreadable>()
  for trace, report in reports {
    runs.extend(report.unreadable.map(run => Unreadable { ..run, trace }))
  }

  expect pooled.unreadable == runs.first_items(max_runs)
}
