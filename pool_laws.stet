// What it means for a pool to be right about its reports.

part of reports

internal spec fn can_pool<G: Key + Owned + Copy>(reports: [Report<G>]) -> Bool {
  reports.size > 0
    and reports.sum(report => report.trace_count) <= 1 << 56
    and reports.sum(report => report.record_count) <= 1 << 56
}

internal spec fn Report.is_pool_of(self, reports: [Report<G>], max_runs: RunLimit) -> Bool {
  (every report in reports { @precision <= report.precision })
    and (any report in reports { @precision == report.precision })
    and @trace_count == reports.sum(report => report.trace_count)
    and @sums_counts(reports)
    and @sums_groups(reports)
    and @lists_runs(reports, max_runs)
}

spec fn Report.sums_counts(self, reports: [Report<G>]) -> Bool {
  @record_count == reports.sum(report => report.record_count)
    and @unreadable_count == reports.sum(report => report.unreadable_count)
    and every kind: ProblemKind {
      @count_unreadable(kind) == reports.sum(report => report.count_unreadable(kind))
    }
}

// Each bucket's count is the sum of the reports' buckets that lie inside it.
spec fn Report.sums_groups(self, reports: [Report<G>]) -> Bool {
  every group: G {
    @count_in(group) == reports.sum(report => report.count_in(group)) and every index: Size {
      @count_at(group, index)
        == reports.sum(report => report.coarser_count(group, @precision, index))
    }
  }
}

// One of its groups is the earlier report's, with the other's latencies added.
spec fn Report.has_added(self, earlier: Report<G>, other: Report<G>, group: G) -> Bool {
  @count_in(group) == earlier.count_in(group) + other.count_in(group) and every index: Size {
    @count_at(group, index)
      == earlier.count_at(group, index) + other.coarser_count(group, @precision, index)
  }
}

spec fn Report.coarser_count(self, group: G, coarser: Precision, index: Int) -> Int {
  if @groups.get(group) is some(found) { found.coarser_count(coarser, index) } else { 0 }
}

// It lists the reports' runs in order, up to the limit, with only their traces renumbered.
spec fn Report.lists_runs(self, reports: [Report<G>], max_runs: RunLimit) -> Bool {
  all = numbered_runs(reports)
  @unreadable.size == min(all.size, max_runs)
    and every at, run in @unreadable { is_renumbered(run, all[at].0, all[at].1) }
}

spec fn is_renumbered(run: Unreadable, original: Unreadable, trace: Int) -> Bool {
  run.trace == trace and run == Unreadable { ..original, trace: run.trace }
}

// Each run that the reports list, with the number of its trace among all of theirs.
spec fn numbered_runs<G: Key + Owned + Copy>(reports: [Report<G>]) -> [(Unreadable, Int)] {
  decreases reports.size

  last = reports.last() else return []
  earlier = reports[..reports.size - 1]
  first_trace = earlier.sum(report => report.trace_count)
  numbered_runs(earlier) + last.unreadable.map(run => (run, first_trace + run.trace))
}

// If each report tallies some records, their pool tallies them all. So it can be pooled again.
pub proof fn a_pool_tallies_all_the_records<G: Key + Owned + Copy>(
  pooled: Report<G>,
  reports: [Report<G>],
  max_runs: RunLimit,
  traces: [[Fate<G>]],
) {
  require pooled.is_pool_of(reports, max_runs), traces.size == reports.size
  require every at, report in reports { report.tallies(traces[at]) }

  claim pooled.tallies(joined(traces))

  problems_add_up(reports, traces)
  prove every group: G {
    pooled.count_in(group) == latencies_in(joined(traces), group).size
      and every index in 0..bucket_count(pooled.precision) {
        pooled.count_at(group, index) == histogram.count_inside(
          latencies_in(joined(traces), group),
          bounds_of(index, pooled.precision),
        )
      }
  } by {
    latencies_add_up(reports, traces, group, pooled.precision)
  }

  prove pooled.bins_latencies(joined(traces))
}

// Nothing but the records and the precision decides a report's buckets and counts. So a pool has
// those of one trace that holds all its records, and of any other pool of them.
pub proof fn the_same_records_give_the_same_counts<G: Key + Owned + Copy>(
  one: Report<G>,
  other: Report<G>,
  fates: [Fate<G>],
) {
  require one.tallies(fates), other.tallies(fates), one.precision == other.precision

  claim one.record_count == other.record_count and one.unreadable_count == other.unreadable_count
  claim every kind: ProblemKind { one.count_unreadable(kind) == other.count_unreadable(kind) }
  claim every group: G {
    one.groups.has(group) == other.groups.has(group)
      and one.count_in(group) == other.count_in(group)
      and every index in 0..bucket_count(one.precision) {
        one.count_at(group, index) == other.count_at(group, index)
      }
  }
}

// The records of one trace after another.
spec fn joined<G: Key + Owned + Copy>(traces: [[Fate<G>]]) -> [Fate<G>] {
  decreases traces.size

  last = traces.last() else return []
  joined(traces[..traces.size - 1]) + last
}

proof fn problems_add_up<G: Key + Owned + Copy>(reports: [Report<G>], traces: [[Fate<G>]]) {
  require traces.size == reports.size, every at, report in reports { report.tallies(traces[at]) }
  decreases reports.size

  spec problems = problems_in(joined(traces))

  claim joined(traces).size == reports.sum(report => report.record_count)
  claim problems.size == reports.sum(report => report.unreadable_count)
  claim every kind: ProblemKind {
    problems.count(found => found.1.kind() == kind)
      == reports.sum(report => report.count_unreadable(kind))
  }

  if traces.last() is some(last) {
    earlier = traces[..traces.size - 1]
    problems_add_up(reports[..earlier.size], earlier)
    fates.problems_of_joined(joined(earlier), last)
    problems_are_counted_by_kind(reports[earlier.size], problems_in(last))
  }
}

proof fn problems_are_counted_by_kind<G: Key + Owned + Copy>(
  report: Report<G>,
  problems: [(Int, Problem)],
) {
  require report.counts_problems(problems)

  claim every kind: ProblemKind {
    report.count_unreadable(kind) == problems.count(found => found.1.kind() == kind)
  }
}

proof fn latencies_add_up<G: Key + Owned + Copy>(
  reports: [Report<G>],
  traces: [[Fate<G>]],
  group: G,
  precision: Precision,
) {
  require traces.size == reports.size
  require every at, report in reports {
    report.bins_latencies(traces[at]) and precision <= report.precision
  }

  decreases reports.size

  spec latencies = latencies_in(joined(traces), group)

  claim latencies.size == reports.sum(report => report.count_in(group))
  claim every index in 0..bucket_count(precision) {
    histogram.count_inside(latencies, bounds_of(index, precision))
      == reports.sum(report => report.coarser_count(group, precision, index))
  }

  if traces.last() is some(last) {
    earlier = traces[..traces.size - 1]
    latencies_add_up(reports[..earlier.size], earlier, group, precision)
    fates.latencies_of_joined(joined(earlier), last, group)
    if reports[earlier.size].groups.get(group) is some(found) {
      prove every index in 0..bucket_count(precision) {
        found.coarser_count(precision, index)
          == histogram.count_inside(latencies_in(last, group), bounds_of(index, precision))
      } by {
        histogram.coarser_counts_are_exact(found, latencies_in(last, group), precision, index)
      }
    }
  }
}

// A report's first runs hold no more records than all of them do, whichever traces they're given.
proof fn renumbered_runs_hold_no_more(runs: [Unreadable], originals: [Unreadable]) {
  require runs.size <= originals.size
  require every at, run in runs { is_renumbered(run, originals[at], run.trace) }
  decreases originals.size

  claim runs.sum(run => run.count) <= originals.sum(run => run.count)
  claim every kind: ProblemKind {
    runs.sum(run => count_of_kind(run, kind)) <= originals.sum(run => count_of_kind(run, kind))
  }

  if runs.size > 0 { renumbered_runs_hold_no_more(runs[1..], originals[1..]) }
}
