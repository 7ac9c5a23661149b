// A comparison's overall verdict, with README.md's shape and functions.

import ./helpers { Kind, WholePercent, backward, report_of, sorted_percentile, timed }
import ./tracelat { Comparison, Percent, Precision, Report, Verdict, compare, pool }

const old_trace = [timed(:read, 100), timed(:read, 200), timed(:write, 50)]
const new_trace = [timed(:read, 80), timed(:read, 220), timed(:write, 40)]

fn mixed(percents: [Percent], tolerance: Percent = 5) -> Comparison<Kind> {
  compare(report_of(old_trace), report_of(new_trace), percents, tolerance)
}

fn one_read(latency: u64) -> Report<Kind> { report_of([timed(:read, latency)]) }

test "a comparison prints its overall verdict last" {
  expect mixed([50, 100]).summary() == """
    group  measure  baseline  candidate  change  verdict
    read     count         2          2       -        -
    read       p50       100         80  -20.0%   faster
    read      p100       200        220  +10.0%   slower
    write    count         1          1       -        -
    write      p50        50         40  -20.0%   faster
    write     p100        50         40  -20.0%   faster
    baseline: 0 of 3 records couldn't be read
    candidate: 0 of 3 records couldn't be read
    overall: slower

    """

  expect mixed([50]).summary().ends_with("\noverall: faster\n")
  expect compare(one_read(2000), one_read(2100)).summary().ends_with("\noverall: unsure\n")
}

test "one slower percentile outweighs any that are faster, in any order" {
  baseline = report_of(each(old_trace, [old_trace[2], old_trace[0], old_trace[1]]))
  candidate = report_of(each(new_trace, [new_trace[2], new_trace[0], new_trace[1]]))
  expect compare(baseline, candidate, [50, 100]).overall_verdict() == :slower
  expect compare(baseline, candidate, [100, 50]).overall_verdict() == :slower
}

test "the overall verdict goes by the percentiles and the tolerance that were given" {
  expect mixed([50]).overall_verdict() == :faster
  expect mixed([50, 100], tolerance: 10).overall_verdict() == :faster
  expect mixed([50, 100], tolerance: 20).overall_verdict() == :same
}

test "one read on each side gives its own verdict" {
  expect compare(one_read(1000), one_read(1010)).overall_verdict() == :same
  expect compare(one_read(1000), one_read(1200)).overall_verdict() == :slower
  expect compare(one_read(1000), one_read(900)).overall_verdict() == :faster
}

test "groups that are gone or new, and unreadable records, don't affect the overall verdict" {
  comparison = compare(
    report_of([timed(:read, 100), timed(:flush, 7)]),
    report_of([timed(:read, 100), timed(:write, 200), backward]),
  )

  expect comparison.overall_verdict() == :same
  expect comparison.summary().lines().last_items(2)
    == ["candidate: 1 of 3 records couldn't be read", "overall: same"]
}

test "there's no overall verdict if no percentile was compared" {
  comparison = each(
    compare(one_read(100), report_of([])),
    compare(one_read(100), report_of([timed(:write, 100)])),
    compare(report_of([]), report_of([])),
    mixed([]),
  )

  expect comparison.overall_verdict() is none
  expect comparison.summary().ends_with("\noverall: -\n")
}

test "pools have an overall verdict" {
  baseline = pool([one_read(100), one_read(100)])
  candidate = pool([one_read(100), one_read(200)])
  expect compare(baseline, candidate, [50]).overall_verdict() == :same
  expect compare(baseline, candidate).overall_verdict() == :slower
}

// Compares a read and a write with the baseline's, which took 100 and 2000.
fn against_baseline(read: u64, write: u64, precision: Precision = 7) -> Comparison<Kind> {
  compare(
    report_of([timed(:read, 100), timed(:write, 2000)]),
    report_of([timed(:read, read), timed(:write, write)], precision),
  )
}

test "an unsure percentile that may be slower leaves only slower sure" {
  // These share a bucket, and only the second is over 5% slower.
  write: u64 = each(2100, 2101)
  expect against_baseline(100, write).groups[:write].percentiles[0].verdict == :unsure
  expect against_baseline(120, write).overall_verdict() == :slower
  expect against_baseline(100, write).overall_verdict() == :unsure
  expect against_baseline(80, write).overall_verdict() == :unsure
}

test "an unsure percentile that can't be slower leaves faster sure too" {
  // These share a bucket, and only the second is over 5% faster.
  write: u64 = each(1900, 1899)
  expect against_baseline(100, write).groups[:write].percentiles[0].verdict == :unsure
  expect against_baseline(120, write).overall_verdict() == :slower
  expect against_baseline(100, write).overall_verdict() == :unsure
  expect against_baseline(80, write).overall_verdict() == :faster
}

test "at any two precisions, a faster percentile gives way only to one that could be slower" {
  precisions: (Precision, Precision) = (each(0, 2, 7), each(0, 2, 7))
  tolerance = each(0, 10, 25, 40)
  for before in 0..24 {
    for after in 0..24 {
      comparison = compare(
        report_of([timed(:read, 1000), timed(:write, u64(before))], precisions.0),
        report_of([timed(:read, 1), timed(:write, u64(after))], precisions.1),
        [50],
        Percent(tolerance),
      )

      row = comparison.groups[:write].percentiles[0]
      could_be_slower = Int(row.candidate.high) * 100 > Int(row.baseline.low) * (100 + tolerance)
      expect (comparison.overall_verdict() == :faster) == not could_be_slower
    }
  }
}

test "an unsure percentile whose buckets overlap within the tolerance leaves faster sure" {
  // The reads are 1000-1003 and 896-1023, which is at most 2.3% slower.
  baseline = report_of([timed(:read, 1000), timed(:write, 50)], precision: 7)
  candidate = report_of([timed(:read, 1000), timed(:write, 40)], precision: 2)
  tolerance: Percent = each(5, 2.3, 2.299999)
  comparison = compare(baseline, candidate, [50], tolerance)
  expect comparison.groups[:read].percentiles[0].verdict == :unsure
  expect comparison.overall_verdict() == if tolerance < 2.3 { :unsure } else { :faster }

  // The writes are 2000-2007 and 1792-2047, which is at most 2.4% slower.
  expect against_baseline(50, 2000, precision: 2).overall_verdict() == :faster
}

test "overlapping buckets are still unsure if none is faster, or if they could be slower" {
  coarse_read = report_of([timed(:read, 1000)], precision: 2)
  expect compare(one_read(1000), coarse_read, [50]).overall_verdict() == :unsure

  // The reads are 896-1023 and 1000-1003, which is up to 12% slower.
  baseline = report_of([timed(:read, 1000), timed(:write, 50)], precision: 2)
  candidate = report_of([timed(:read, 1000), timed(:write, 40)], precision: 7)
  expect compare(baseline, candidate, [50]).overall_verdict() == :unsure
}

// These are close together, so that each verdict is common.
type LatencyWithin5Percent = u64 where 950 <= it <= 1050
type ToleranceUpTo8 = Int where 0 <= it <= 8

data Timing { kind: Kind, latency: LatencyWithin5Percent }

fn report_of_timings(timings: [Timing], precision: Precision) -> Report<Kind> {
  report_of(timings.map(timing => timed(timing.kind, timing.latency)), precision)
}

fn latencies_of_kind(timings: [Timing], kind: Kind) -> List<u64> {
  timings.filter(timing => timing.kind == kind).map(timing => u64(timing.latency))
}

// The overall verdict on latencies that are known exactly.
fn by_sorting(
  old: [Timing],
  new: [Timing],
  percents: [WholePercent],
  tolerance: ToleranceUpTo8,
) -> Verdict? {
  var pairs = List<(Int, Int)>()
  for kind in Kind.all {
    for percent in percents {
      before = sorted_percentile(latencies_of_kind(old, kind), percent) else continue
      after = sorted_percentile(latencies_of_kind(new, kind), percent) else continue
      pairs.push((before, after))
    }
  }

  if pairs.is_empty() { return none }
  if pairs.any(((before, after)) => after * 100 > before * (100 + tolerance)) { return :slower }
  if pairs.any(((before, after)) => after * 100 < before * (100 - tolerance)) { return :faster }
  :same
}

test "an overall verdict is the one that sorting the latencies reaches, in any order" (
  before: [Timing],
  after: [Timing],
  precisions: (Precision, Precision),
  wholes: [WholePercent],
  tolerance: ToleranceUpTo8,
) {
  percents = wholes.map(whole => Percent(whole))
  found = compare(
    report_of_timings(before, precisions.0),
    report_of_timings(after, precisions.1),
    percents,
    Percent(tolerance),
  ).overall_verdict()

  expected = by_sorting(before, after, wholes, tolerance)
  if found == :unsure {
    expect expected is not none and min(precisions.0, precisions.1) < 10
  } else {
    expect found == expected
  }

  reordered = compare(
    report_of_timings(before.reversed(), precisions.0),
    report_of_timings(after.reversed(), precisions.1),
    percents.reversed(),
    Percent(tolerance),
  )

  expect reordered.overall_verdict() == found
}

test "a pattern can name a comparison's three public fields" {
  comparison = mixed([50])
  Comparison { groups, baseline, candidate, .. } = comparison
  expect (groups.size, baseline.record_count, candidate.record_count) == (2, 3, 3)
}

test "comparisons at two tolerances are equal just when all their verdicts are" {
  expect mixed([50], tolerance: 5) == mixed([50], tolerance: 6)

  baseline = report_of([timed(:read, 1000), timed(:write, 50)], precision: 7)
  candidate = report_of([timed(:read, 1000), timed(:write, 40)], precision: 2)
  sure = compare(baseline, candidate, [50], tolerance: 5)
  unsure = compare(baseline, candidate, [50], tolerance: 2)
  expect sure.groups == unsure.groups and sure != unsure
}
