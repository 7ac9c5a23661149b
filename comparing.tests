// Comparisons of reports, with README.md's shape and functions.

import ./helpers {
  Kind, WholePercent, backward, prefixed_trace, report_of, sorted_percentile, timed,
}
import ./tracelat {
  Bucket, GroupComparison, Percent, PercentileComparison, Precision, RecordCounts, Report, Verdict,
  analyze, compare, pool,
}

const old_trace = [
  timed(:read, 100),
  timed(:read, 1000),
  timed(:flush, 7),
  timed(:write, 200),
  timed(:write, 2000),
]

const new_trace = [
  timed(:other, 5),
  timed(:write, 100),
  timed(:write, 2100),
  timed(:read, 104),
  timed(:read, 1200),
  backward,
]

test "a program can read each group's counts, buckets and verdicts" {
  comparison = compare(report_of(old_trace), report_of(new_trace), percents: [50, 100])
  expect comparison.groups.keys() == [:read, :flush, :write, :other]
  expect comparison.groups[:read].presence == :both
  expect comparison.groups[:read].percentiles[1] == PercentileComparison {
    percent: 100,
    baseline: Bucket { low: 1000, high: 1003, count: 1 },
    candidate: Bucket { low: 1200, high: 1207, count: 1 },
    verdict: :slower,
  }

  expect comparison.groups[:write].percentiles.map(found => found.verdict) == [:faster, :unsure]
  expect comparison.groups[:flush]
    == GroupComparison { presence: :gone, baseline_count: 1, candidate_count: 0, percentiles: [] }
  expect comparison.groups[:other]
    == GroupComparison { presence: :new, baseline_count: 0, candidate_count: 1, percentiles: [] }
  expect comparison.baseline == RecordCounts { record_count: 5, unreadable_count: 0 }
  expect comparison.candidate == RecordCounts { record_count: 6, unreadable_count: 1 }
}

test "a comparison prints as a table" {
  expect compare(report_of(old_trace), report_of(new_trace), percents: [50, 100]).summary() == """
    group  measure   baseline  candidate            change  verdict
    read     count          2          2                 -        -
    read       p50        100        104             +4.0%     same
    read      p100  1000-1003  1200-1207  +19.6% to +20.7%   slower
    flush    count          1          0                 -     gone
    write    count          2          2                 -        -
    write      p50        200        100            -50.0%   faster
    write     p100  2000-2007  2096-2111    +4.4% to +5.6%   unsure
    other    count          0          1                 -      new
    baseline: 0 of 5 records couldn't be read
    candidate: 1 of 6 records couldn't be read
    overall: slower

    """
}

test "reports with no groups still give their unreadable records, listed or not" {
  expect compare(report_of([backward, backward], max_runs: 0), report_of([])).summary() == """
    group  measure  baseline  candidate  change  verdict
    baseline: 2 of 2 records couldn't be read
    candidate: 0 of 0 records couldn't be read
    overall: -

    """
}

test "a comparison at no percentiles prints only the counts" {
  baseline = report_of([timed(:read, 100), timed(:flush, 7)])
  candidate = report_of([timed(:read, 200), timed(:read, 200), timed(:write, 5)])
  expect compare(baseline, candidate, percents: []).summary() == """
    group  measure  baseline  candidate  change  verdict
    read     count         1          2       -        -
    flush    count         1          0       -     gone
    write    count         0          1       -      new
    baseline: 0 of 2 records couldn't be read
    candidate: 0 of 3 records couldn't be read
    overall: -

    """
}

test "the percentiles are the summary's, or else just those given, in their order" {
  report = report_of(old_trace)
  expect compare(report, report).groups[:read].percentiles.map(found => found.percent)
    == [50, 90, 99, 99.9, 100]
  expect compare(report, report, [99, 0, 99]).groups[:read].percentiles.map(found => found.percent)
    == [99, 0, 99]
  expect compare(report, report, []).groups[:read]
    == GroupComparison { presence: :both, baseline_count: 2, candidate_count: 2, percentiles: [] }
}

// The report of reads whose latencies fill 8 bytes.
fn reads(latencies: [u64], precision: Precision = 7) -> Report<Kind> {
  trace = prefixed_trace(latencies.map(latency => latency.le_bytes().list()))
  analyze(trace, (_: u64) => Kind.read, latency => latency, precision)
}

fn verdict_of(baseline: Report<Kind>, candidate: Report<Kind>, tolerance: Percent) -> Verdict {
  compare(baseline, candidate, tolerance: tolerance).groups[:read].percentiles[0].verdict
}

test "the tolerance is 5% unless another is given" {
  baseline = reads([100_000], precision: 16)
  found = [94_999, 95_000, 105_000, 105_001].map(latency => {
    compare(baseline, reads([u64(latency)], precision: 16)).groups[:read].percentiles[0].verdict
  })

  expect found == [:faster, :same, :same, :slower]
  expect verdict_of(reads([200]), reads([201]), tolerance: 0.5) == :same
  expect verdict_of(reads([200]), reads([201]), tolerance: 0.499999) == :slower
}

// The change and the verdict in the table's first row for a percentile.
fn outcome(baseline: Report<Kind>, candidate: Report<Kind>, tolerance: Percent = 5) -> Text {
  table = compare(baseline, candidate, tolerance: tolerance).summary()
  table.lines()[2].words().list()[4..].join(" ")
}

test "exact latencies are the same up to the tolerance" {
  expect outcome(reads([100]), reads([105])) == "+5.0% same"
  expect outcome(reads([100]), reads([106])) == "+6.0% slower"
  expect outcome(reads([100]), reads([95])) == "-5.0% same"
  expect outcome(reads([100]), reads([94])) == "-6.0% faster"
  expect outcome(reads([30]), reads([31])) == "+3.3% to +3.4% same"
}

test "each side is compared at its own precision" {
  fine = reads([1000], precision: 10)
  expect outcome(reads([1000]), reads([1000]), tolerance: 0) == "-0.3% to +0.3% unsure"
  expect outcome(fine, fine, tolerance: 0) == "+0.0% same"
  expect outcome(fine, reads([1056], precision: 7)) == "+5.6% to +6.3% slower"
  expect outcome(fine, reads([1056], precision: 2)) == "+2.4% to +27.9% unsure"
}

test "a baseline of 0 has a verdict but no change" {
  expect outcome(reads([0]), reads([0])) == "- same"
  expect outcome(reads([0]), reads([1]), tolerance: 100) == "- slower"
  expect outcome(reads([1]), reads([0]), tolerance: 100) == "-100.0% same"
}

test "the arithmetic is exact for the largest latency" {
  largest = reads([u64.max_value()])
  expect outcome(largest, largest) == "-0.4% to +0.4% same"
  expect outcome(largest, reads([1])) == "-100.0% to -99.9% faster"
  expect outcome(reads([1]), largest)
    == "+1837468647967162367900.0% to +1844674407370955161400.0% slower"
}

test "groups come in the baseline's order, and then the candidate's" (
  before: [Kind],
  after: [Kind],
) {
  groups = compare(
    report_of(before.map(kind => timed(kind, 1))),
    report_of(after.map(kind => timed(kind, 1))),
  ).groups

  var expected = List<Kind>()
  for kind in before + after { expected.push_unique(kind) }
  expect groups.keys() == expected
  for kind, group in groups {
    expect group.baseline_count == before.count(other => other == kind)
    expect group.candidate_count == after.count(other => other == kind)
    expect (group.presence == :new) == not before.has(kind)
    expect (group.presence == :gone) == not after.has(kind)
    expect group.percentiles.size == if group.presence == :both { 5 } else { 0 }
  }
}

// These are close together, so that each verdict is common.
type LatencyWithin10Percent = u64 where 900 <= it <= 1100
type ToleranceUpTo20 = Int where 0 <= it <= 20

data Side {
  first: LatencyWithin10Percent,
  rest: List<LatencyWithin10Percent>,
  precision: Precision,
}

fn Side.pooled(self) -> Report<Kind> {
  pool([reads([@first], @precision), reads(@rest.map(latency => u64(latency)), precision: 16)])
}

fn Side.latencies(self) -> List<u64> { ([@first] + @rest).map(latency => u64(latency)) }

test "a verdict on two pools is the one that sorting their latencies reaches" (
  baseline: Side,
  candidate: Side,
  percent: WholePercent,
  tolerance: ToleranceUpTo20,
) {
  before = try sorted_percentile(baseline.latencies(), percent)
  after = try sorted_percentile(candidate.latencies(), percent)
  comparison =
    compare(baseline.pooled(), candidate.pooled(), [Percent(percent)], Percent(tolerance))
  match comparison.groups[:read].percentiles[0].verdict {
    :slower => expect (after - before) * 100 > before * tolerance
    :faster => expect (before - after) * 100 > before * tolerance
    :same => expect (after - before).abs() * 100 <= before * tolerance
    :unsure => expect min(baseline.precision, candidate.precision) < 10
  }
}

fn size_class(latency: u64) -> Text { "{latency.bit_width()} bits" }

test "groups can be of any type of key, such as text" {
  reports = [1, 2, 3].map(latency => {
    analyze(prefixed_trace([u64(latency).le_bytes().list()]), size_class, n => n)
  })

  comparison = compare(pool(reports[..2]), pool(reports[1..]), percents: [100])
  expect comparison.groups.keys() == ["1 bits", "2 bits"]
  expect comparison.groups["2 bits"].percentiles[0].verdict == :slower
}

test "percentiles keep their order and their repeats, in a summary and in a comparison" {
  report = reads([10, 20, 30, 40])
  percents: List<Percent> = [100, 0, 50, 50, 75, 25.000001]
  expect report.summary(percents) == """
    group  count  p100  p0  p50  p50  p75  p25.000001
    read       4    40  10   20   20   30          20
    0 of 4 records couldn't be read

    """

  rows = compare(report, report, percents).groups[:read].percentiles
  expect rows.map(row => row.percent) == percents
  expect rows.map(row => row.baseline.low) == [40, 10, 20, 20, 30, 20]
  expect rows.all(row => row.candidate == row.baseline and row.verdict == :same)
}
