// What it means for a report to be right about a list of records.

part of reports

// It's the report of exactly these records.
internal spec fn Report.describes(self, verdicts: [Verdict<G>]) -> Bool {
  opaque

  claim if result { @record_count == verdicts.size }

  @record_count == verdicts.size and @bins_latencies(verdicts) and @lists_problems(verdicts)
}

// Each group's histogram holds its records' latencies, and only a group with none is left out.
spec fn Report.bins_latencies(self, verdicts: [Verdict<G>]) -> Bool {
  every group: G {
    match @groups.get(group) {
      some(found) => found.holds(latencies_in(verdicts, group))
      none => latencies_in(verdicts, group).size == 0
    }
  }
}

// Its runs, written out, are the unreadable records in order, each with its own problem.
spec fn Report.lists_problems(self, verdicts: [Verdict<G>]) -> Bool {
  listed(@unreadable) == problems_in(verdicts)
}

spec fn listed(runs: [Unreadable]) -> [(Int, Problem)] {
  decreases runs.size

  last = runs.last() else return []
  listed(runs[..runs.size - 1]) + written_out(last.index, last.count, last.problem)
}

spec fn written_out(first: Int, count: Int, problem: Problem) -> [(Int, Problem)] {
  decreases count

  if count <= 0 {
    []
  } else {
    written_out(first, count - 1, problem) + [(first + count - 1, problem)]
  }
}

pub spec fn verdict_on_entry<R: Shape, G: Key + Owned + Copy>(
  entry: Entry<R>,
  group_of: fn(R) -> G,
  latency_of: fn(R) -> u64?,
) -> Verdict<G> {
  match entry.outcome {
    :decoded(record) => verdict_on(record, group_of, latency_of)
    :unreadable(problem) => :unreadable(problem)
  }
}

// Each of a group's latencies is in a listed bucket, which counts just those between its edges and
// is no coarser than the report's precision.
pub proof fn a_groups_buckets_count_its_latencies<G: Key + Owned + Copy>(
  report: Report<G>,
  verdicts: [Verdict<G>],
  group: G,
) {
  require report.describes(verdicts), report.groups.has(group)

  spec latencies = latencies_in(verdicts, group)
  spec used = report.groups[group].buckets()

  claim every latency in latencies {
    any bucket in used { bucket.low <= latency <= bucket.high }
  }

  claim every bucket in used {
    bucket.count == latencies.count(latency => bucket.low <= latency <= bucket.high)
      and bucket.high - bucket.low <= bucket.low >> report.precision
  }

  histogram.buckets_count_their_latencies(report.groups[group], latencies)
}

// A group that has latencies is in the report, with the percentiles that sorting them finds.
pub proof fn a_groups_percentile_is_found_by_sorting<G: Key + Owned + Copy>(
  report: Report<G>,
  verdicts: [Verdict<G>],
  group: G,
  percent: Percent,
) {
  spec latencies = latencies_in(verdicts, group)
  spec rank = max((latencies.size * percent.units + 99_999_999) / 100_000_000, 1)

  // No list that can be sorted is longer.
  require report.describes(verdicts), 1 <= latencies.size <= 1 << 48

  claim report.groups.get(group) is some(found)
    and found.percentile(percent) is some(bucket)
    and bucket.low <= latencies.sorted()[rank - 1] <= bucket.high

  if report.groups.get(group) is some(found) {
    histogram.percentile_is_found_by_sorting(found, latencies, latencies.sorted(), percent, rank)
  }
}

// It's an earlier report with these records added, whichever records that one was of.
internal spec fn Report.extends(self, earlier: Report<G>, added: [Verdict<G>]) -> Bool {
  opaque

  every start: Verdicts<G> {
    if earlier.describes(start.list) { @describes(start.list + added) }
  }
}

// `every` over this covers lists of any length, and not just those that fit in memory.
spec data Verdicts<G: Key + Owned + Copy> { list: List<Verdict<G>> }

// A latency goes into its group's histogram, and everything else but the count stays as it was.
proof fn binning_extends<G: Key + Owned + Copy>(
  earlier: Report<G>,
  later: Report<G>,
  group: G,
  latency: u64,
) {
  require later.record_count == earlier.record_count + 1 and later.precision == earlier.precision
  require later.unreadable == earlier.unreadable
  require every other: G {
    later.count_in(other) == earlier.count_in(other) + Int(group == other)
      and every index in 0..bucket_count(later.precision) {
        later.count_at(other, index)
          == earlier.count_at(other, index)
            + Int(group == other and bounds_of(index, later.precision).contains(latency))
      }
  }

  claim later.extends(earlier, [:counted(group, latency)])

  prove every start: Verdicts<G> {
    if earlier.describes(start.list) { later.describes(start.list + [:counted(group, latency)]) }
  } by {
    all = start.list + [Verdict<G>.counted(group, latency)]
    unfold earlier.describes(start.list)
    prove identical(all[..all.size - 1], start.list)
    prove problems_in(all) == problems_in(start.list)
    prove every other: G {
      latencies_in(all, other)
        == latencies_in(start.list, other) + if group == other { [latency] } else { [] }
    }

    prove later.bins_latencies(all)
    unfold later.describes(all)
  }

  unfold later.extends(earlier, [:counted(group, latency)])
}

spec fn Report.count_at(self, group: G, index: Int) -> Int {
  if @groups.get(group) is some(found) { found.count_at(index) } else { 0 }
}
