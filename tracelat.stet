// Decodes a binary trace of storage commands, and bins their latencies by group. It also pools the
// reports of several traces, and compares two reports to say whether one is slower.
//
// No function in this package has a `proved require`, even a private one. Each importer would have
// to prove it again for their own types and functions, and that can stop their release. So a claim
// that needs a condition starts with an `if`.

pub module

// A trace comes from outside, so no index, shift or conversion may fail on one.
must only panic explicitly

import ./buckets
import ./changes
import ./comparisons { compare_reports, default_tolerance }
import ./counting { count_chunk, count_end, is_caught_up }
import ./decoder
import ./fates { fates_of, has_header, latencies_in }
import ./framing { read_header }
import ./histogram { default_precision }
import ./problems
import ./reports { can_pool, default_max_runs, default_percents, new_report, pool_reports }
import ./shapes
import ./sources { Source }

pub trait Shape = shapes.Shape

pub type BadHeader = problems.BadHeader
pub type BadPool = problems.BadPool
pub type Problem = problems.Problem
pub type ProblemKind = problems.ProblemKind
pub type Decoder<R: Shape> = decoder.Decoder<R>
pub type Entry<R: Shape> = decoder.Entry<R>
pub type Outcome<R: Shape> = decoder.Outcome<R>

pub type Report<G: Key + Owned + Copy> = reports.Report<G>
pub type Unreadable = reports.Unreadable
pub type RunLimit = reports.RunLimit
pub type Histogram = histogram.Histogram
pub type Bucket = histogram.Bucket
pub type Percent = histogram.Percent
pub type Precision = buckets.Precision

pub type Comparison<G: Key + Owned + Copy> = comparisons.Comparison<G>
pub type GroupComparison = comparisons.GroupComparison
pub type PercentileComparison = comparisons.PercentileComparison
pub type RecordCounts = comparisons.RecordCounts
pub type Presence = comparisons.Presence
pub type Verdict = changes.Verdict

// A decoder copies what it's pushed, so a whole trace goes through it in pieces that fit in a
// cache.
const piece_size = 1 << 16

// Decodes a trace against the shape R, and bins each record's latency in its group's histogram. A
// record that latency_of gives none for is reported as unreadable. All unreadable records are
// counted, but only their first max_runs runs are listed.
pub fn analyze<R: Shape, G: Key + Owned + Copy>(
  trace: [u8],
  group_of: readonly fn(R) -> G,
  latency_of: readonly fn(R) -> u64?,
  precision: Precision = default_precision,
  max_runs: RunLimit = default_max_runs,
) -> Report<G> fails BadHeader {
  spec expected = fates_of(trace, group_of, latency_of)

  // Only a bad header stops an analysis.
  claim succeeds == (read_header(trace) succeeds)

  // The report is of the trace's records and no others, at the precision that was asked for.
  claim if succeeds {
    result.describes(expected, max_runs) and result.precision == precision
  }

  // This follows from `describes`, but without it an importer's proof about a group's count can
  // take a long search.
  claim if succeeds {
    every group: G { result.count_in(group) == latencies_in(expected, group).size }
  }

  var reader = Decoder<R>(), report = new_report<G>(precision), pushed = 0
  while pushed < trace.size {
    invariant is_caught_up(reader, report, trace[..pushed], group_of, latency_of, max_runs)

    piece = trace[pushed..].first_items(piece_size)
    count_chunk(
      edit reader,
      edit report,
      proof_only(trace[..pushed]),
      piece,
      group_of,
      latency_of,
      max_runs,
    )
    pushed += piece.size
  }

  count_end(edit reader, edit report, proof_only(trace), group_of, latency_of, max_runs)
  report
}

// Does what analyze does, for a trace that needn't fit in memory. It calls next_chunk for more of
// the trace until that returns none.
pub fn analyze_chunks<R: Shape, G: Key + Owned + Copy, E>(
  next_chunk: fn() -> List<u8>? fails E,
  group_of: readonly fn(R) -> G,
  latency_of: readonly fn(R) -> u64?,
  precision: Precision = default_precision,
  max_runs: RunLimit = default_max_runs,
) -> Report<G> fails BadHeader | E {
  // No claim here can name the trace, so these are all that an importer's proof gets.
  claim if succeeds {
    result.precision == precision and result.unreadable.size <= max_runs
  }

  var source = Source()
  report = analyze_source(edit source, next_chunk, group_of, latency_of, precision, max_runs)

  // This would be a claim, if one could name a local.
  prove source.status == :finished
    and report.describes(fates_of(source.received, group_of, latency_of), max_runs)
  report
}

// Returns the report of all these reports' traces, at the lowest of their precisions. It lists the
// runs that they list, in order, up to max_runs.
pub fn pool<G: Key + Owned + Copy>(
  reports: [Report<G>],
  max_runs: RunLimit = default_max_runs,
) -> Report<G> fails BadPool {
  claim succeeds == can_pool(reports)
  claim if succeeds { result.is_pool_of(reports, max_runs) }

  pool_reports(reports, max_runs)
}

// Says whether each percentile of each group is slower or faster in the candidate, by more than
// tolerance percent of the baseline's. Each report keeps its own precision.
pub fn compare<G: Key + Owned + Copy>(
  baseline: Report<G>,
  candidate: Report<G>,
  percents: [Percent] = default_percents,
  tolerance: Percent = default_tolerance,
) -> Comparison<G> {
  claim result.compares(baseline, candidate, percents, tolerance)

  compare_reports(baseline, candidate, percents, tolerance)
}

// Does the work of analyze_chunks, with a source whose chunks its claims can name.
fn analyze_source<R: Shape, G: Key + Owned + Copy, E>(
  edit source: Source,
  next_chunk: fn() -> List<u8>? fails E,
  group_of: readonly fn(R) -> G,
  latency_of: readonly fn(R) -> u64?,
  precision: Precision,
  max_runs: RunLimit,
) -> Report<G> fails BadHeader | E {
  spec was_new = old source.received.size == 0 and old source.status == :reading

  // Only a bad header or a failure of next_chunk stops it before the trace's end.
  claim if was_new {
    fails == (source.status == :failed or not has_header(source.received))
  }

  claim if was_new and fails and source.status == :reading { source.received.size >= 8 }
  claim if succeeds { source.status == :finished and result.precision == precision }

  // The report is of the records in all the chunks, joined, wherever they were cut.
  claim if was_new and succeeds {
    result.describes(fates_of(source.received, group_of, latency_of), max_runs)
  }

  var reader = Decoder<R>(), report = new_report<G>(precision)
  loop {
    invariant if was_new {
      is_caught_up(reader, report, source.received, group_of, latency_of, max_runs)
    }

    seen = source.received
    chunk = source.next(next_chunk) else break
    count_chunk(edit reader, edit report, seen, chunk, group_of, latency_of, max_runs)
  }

  count_end(edit reader, edit report, source.received, group_of, latency_of, max_runs)
  report
}
