// Keeps each group's histogram, and counts and lists the records that couldn't be read.

part pool_laws, pools, report_laws

import ./buckets { Precision, bounds_of, bucket_count }
import ./decoder { Entry }
import ./fates { Fate, fate_of, latencies_in, problems_in }
import ./histogram { Bucket, Histogram, Percent, sorted_percentile }
import ./printing { report_summary, run_text }
import ./problems { BadPool, Problem, ProblemKind }
import ./shapes { Shape }

// A run of count records in a row that have the same problem. index and offset are the first one's.
// A trace that's read against the wrong shape can have billions, which a list of each wouldn't
// hold.
pub data Unreadable {
  index: Size,
  offset: Size,
  count: Size,
  problem: Problem,
  // Which of the report's traces it's in, counting from 0. index and offset are within that trace.
  trace: Size = 0,
}

Unreadable is Shown {
  fn text(self) -> Text { run_text(self) }
}

// The most runs that a report may list. It isn't a Size, so that Int.max_value() can mean all.
pub type RunLimit = Int where it >= 0

pub const default_max_runs: RunLimit = 1000

pub const default_percents: List<Percent> = [50, 90, 99, 99.9, 100]

// How many records have each kind of problem, by the kind's position.
pub type KindCounts = [Size; ProblemKind.all.size]

// It doesn't hold its RunLimit, so that reports which list the same runs are equal.
pub type Report<G: Key + Owned + Copy> {
  pub readonly precision: Precision,
  // It's 1 unless the report is a pool, and includes traces that have no records.
  pub readonly trace_count: Size,
  // This includes the records that couldn't be read.
  pub readonly record_count: Size,
  // In the order that they first appear, taking the traces in order.
  pub readonly groups: Map<G, Histogram>,
  // Only a trace's first runs, up to the limit, but each of them whole.
  pub readonly unreadable: List<Unreadable>,
  // This includes the records that aren't listed.
  pub readonly unreadable_count: Size,
  kind_counts: KindCounts,
}
  // Each record is counted once, in a group or as unreadable.
  claim @record_count == @groups.values().sum(group => group.total) + @unreadable_count
  claim @unreadable_count == @kind_counts.sum()

  // A record that's listed is counted too.
  claim @unreadable_count >= @unreadable.sum(run => run.count)
  claim every kind: ProblemKind {
    @count_unreadable(kind) >= @unreadable.sum(run => count_of_kind(run, kind))
  }

  // Each run counts against the limit, so none is empty, and none could be joined to the one
  // before it in its trace.
  claim every run in @unreadable { run.count > 0 }
  claim every at in 1..@unreadable.size {
    @unreadable[at - 1].trace < @unreadable[at].trace
      or not continues(@unreadable[at - 1], @unreadable[at].index, @unreadable[at].problem)
  }

  claim @trace_count >= 1 and every run in @unreadable { run.trace < @trace_count }

  claim every _, latencies in @groups { latencies.precision == @precision and latencies.total > 0 }

Report is Equal

pub fn new_report<G: Key + Owned + Copy>(precision: Precision) -> Report<G> {
  claim result.record_count == 0 and result.groups.is_empty()
  claim result.precision == precision
  claim every max_runs: RunLimit { result.describes([], max_runs) }

  Report {
    precision,
    trace_count: 1,
    record_count: 0,
    groups: Map(),
    unreadable: [],
    unreadable_count: 0,
    kind_counts: [0; ProblemKind.all.size],
  }
}

// Counts the trace's next record. This isn't a method, so that users can't call it.
pub fn count_entry<R: Shape, G: Key + Owned + Copy>(
  edit report: Report<G>,
  entry: Entry<R>,
  group_of: readonly fn(R) -> G,
  latency_of: readonly fn(R) -> u64?,
  max_runs: RunLimit,
) {
  claim report.record_count == old report.record_count + 1
  claim report.precision == old report.precision
  claim if entry.index == old report.record_count {
    report.extends(old report, [fate_of_entry(entry, group_of, latency_of)], max_runs)
  }

  match entry.outcome {
    :decoded(record) => match latency_of(record) {
      some(latency) => report.add_latency(group_of(record), latency)
      none => report.add_unreadable(entry.index, entry.offset, :no_latency, max_runs)
    }
    :unreadable(problem) => report.add_unreadable(entry.index, entry.offset, problem, max_runs)
  }
}

fn Report.add_latency(edit self, take group: G, latency: u64) {
  claim @record_count == old @record_count + 1 and @precision == old @precision
  claim every max_runs: RunLimit { @extends(old self, [:counted(group, latency)], max_runs) }

  @groups.get_or_insert(group, Histogram(@precision)).add(latency)
  @record_count += 1
  proof {
    prove every index in 0..bucket_count(@precision) {
      @count_at(group, index)
        == (old self).count_at(group, index) + Int(bounds_of(index, @precision).contains(latency))
    }

    prove every max_runs: RunLimit { @extends(old self, [:counted(group, latency)], max_runs) } by {
      binning_extends(old self, self, group, latency, max_runs)
    }
  }
}

fn Report.add_unreadable(
  edit self,
  index: Size,
  offset: Size,
  problem: Problem,
  max_runs: RunLimit,
) {
  claim @record_count == old @record_count + 1 and @precision == old @precision
  claim identical(@groups, old @groups)
  claim if index == old @record_count { @extends(old self, [:unreadable(problem)], max_runs) }

  if edit @unreadable.last() is some(run)
      and run.problem == problem
      and run.index + run.count == index {
    run.count += 1
  } else if @unreadable.size < max_runs {
    @unreadable.push(Unreadable { index, offset, count: 1, problem })
  }

  @kind_counts[Int(problem.kind())] += 1
  @unreadable_count += 1
  @record_count += 1
  proof if index == old @record_count { listing_extends(old self, self, problem, max_runs) }
}

// Returns how many records were decoded into a group.
pub fn Report.count_in(self, group: G) -> Size { @groups.get(group)?.total else 0 }

// Returns how many unreadable records have this kind of problem, whether or not they're listed.
pub fn Report.count_unreadable(self, kind: ProblemKind) -> Size { @kind_counts[Int(kind)] }

// Counts the unreadable records that aren't in its first max_runs runs.
internal fn Report.count_after_runs(self, max_runs: RunLimit) -> KindCounts {
  var remaining = @kind_counts
  for at, run in @unreadable.first_items(max_runs) {
    invariant every kind: ProblemKind {
      remaining[Int(kind)] >= @unreadable[at..].sum(later => count_of_kind(later, kind))
    }

    remaining[Int(run.problem.kind())] -= run.count
  }

  remaining
}

// Returns the percentiles of one of a report's groups, which always has some.
pub fn group_percentiles(latencies: Histogram, percents: [Percent]) -> List<Bucket> {
  latencies.percentiles(percents) else panic("a group is never empty")
}

// Returns a table of each group's percentiles, each as its bucket's edges in ticks, and then the
// records that couldn't be read. Those beyond its first max_runs runs, or that the report doesn't
// list, are counted by kind in a last line.
pub fn Report.summary<G: Key + Owned + Copy + Shown>(
  self,
  percents: [Percent] = default_percents,
  max_runs: RunLimit = 20,
) -> Text {
  report_summary(self, percents, max_runs)
}
