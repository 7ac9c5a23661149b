// What it means for a report to be right about a list of records.

part of reports

// It's the report of exactly these records, with this limit on the runs that it lists.
internal spec fn Report.describes(self, fates: [Fate<G>], max_runs: RunLimit) -> Bool {
  opaque

  // A proof gets these without looking inside, including an importer's about `analyze`.
  claim if result { @record_count == fates.size and @unreadable.size <= max_runs }

  @trace_count == 1 and @tallies(fates) and @lists_problems(problems_in(fates), max_runs)
}

// Its buckets and counts are those of exactly these records, however many traces they came from.
internal spec fn Report.tallies(self, fates: [Fate<G>]) -> Bool {
  @record_count == fates.size and @bins_latencies(fates) and @counts_problems(problems_in(fates))
}

// Each group's histogram holds its records' latencies, and only a group with none is left out.
spec fn Report.bins_latencies(self, fates: [Fate<G>]) -> Bool {
  every group: G {
    match @groups.get(group) {
      some(found) => found.holds(latencies_in(fates, group))
      none => latencies_in(fates, group).size == 0
    }
  }
}

// It counts every unreadable record under its own kind of problem, listed or not.
spec fn Report.counts_problems(self, problems: [(Int, Problem)]) -> Bool {
  @unreadable_count == problems.size
    and @count_unreadable(:too_short) == problems.count(found => found.1 is :too_short(..))
    and @count_unreadable(:invalid_value) == problems.count(found => found.1 is :invalid_value)
    and @count_unreadable(:cut_off) == problems.count(found => found.1 is :cut_off)
    and @count_unreadable(:no_latency) == problems.count(found => found.1 is :no_latency)
}

// Its runs, written out, are the first unreadable records in order, each with its own problem. They
// stop early only at the limit, and never partway through a run.
spec fn Report.lists_problems(self, problems: [(Int, Problem)], max_runs: RunLimit) -> Bool {
  kept = listed(@unreadable)
  if @unreadable.size > max_runs or not kept.is_prefix_of(problems) { return false }
  (index, problem) = problems.get(kept.size) else return true
  @unreadable.size == max_runs
    and not (@unreadable.last() is some(last) and continues(last, index, problem))
}

// The record at this index comes straight after the run, and has the same problem.
spec fn continues(run: Unreadable, index: Int, problem: Problem) -> Bool {
  index == run.index + run.count and problem == run.problem
}

spec fn count_of_kind(run: Unreadable, kind: ProblemKind) -> Int {
  if run.problem.kind() == kind { run.count } else { 0 }
}

spec fn listed(runs: [Unreadable]) -> [(Int, Problem)] {
  decreases runs.size

  last = runs.last() else return []
  listed(runs[..runs.size - 1]) + written_out(last.index, last.count, last.problem)
}

spec fn written_out(first: Int, count: Int, problem: Problem) -> [(Int, Problem)] {
  decreases count

  if count <= 0 {
    []
  } else {
    written_out(first, count - 1, problem) + [(first + count - 1, problem)]
  }
}

pub spec fn fate_of_entry<R: Shape, G: Key + Owned + Copy>(
  entry: Entry<R>,
  group_of: fn(R) -> G,
  latency_of: fn(R) -> u64?,
) -> Fate<G> {
  match entry.outcome {
    :decoded(record) => fate_of(record, group_of, latency_of)
    :unreadable(problem) => :unreadable(problem)
  }
}

// Each of a group's latencies is in a listed bucket, which counts just those between its edges and
// is no coarser than the report's precision.
pub proof fn a_groups_buckets_count_its_latencies<G: Key + Owned + Copy>(
  report: Report<G>,
  fates: [Fate<G>],
  group: G,
) {
  require report.tallies(fates), report.groups.has(group)

  spec latencies = latencies_in(fates, group)
  spec used = report.groups[group].buckets()

  claim every latency in latencies {
    any bucket in used { bucket.low <= latency <= bucket.high }
  }

  claim every bucket in used {
    bucket.count == latencies.count(latency => bucket.low <= latency <= bucket.high)
      and bucket.high - bucket.low <= bucket.low >> report.precision
  }

  histogram.buckets_count_their_latencies(report.groups[group], latencies)
}

// A group that has latencies is in the report, with the percentiles that sorting them finds.
pub proof fn a_groups_percentile_is_found_by_sorting<G: Key + Owned + Copy>(
  report: Report<G>,
  fates: [Fate<G>],
  group: G,
  percent: Percent,
) {
  spec latencies = latencies_in(fates, group)

  // No list that can be sorted is longer.
  require report.tallies(fates), 1 <= latencies.size <= 1 << 48

  claim report.groups.get(group) is some(found)
    and found.percentile(percent) is some(bucket)
    and sorted_percentile(latencies, percent) is some(latency)
    and bucket.low <= latency <= bucket.high

  if report.groups.get(group) is some(found) {
    histogram.percentile_is_found_by_sorting(found, latencies, latencies.sorted(), percent)
  }
}

// It's an earlier report with these records added, whichever records that one was of.
internal spec fn Report.extends(
  self,
  earlier: Report<G>,
  added: [Fate<G>],
  max_runs: RunLimit,
) -> Bool {
  opaque

  every start: Fates<G> {
    if earlier.describes(start.list, max_runs) { @describes(start.list + added, max_runs) }
  }
}

// `every` over this covers lists of any length, and not just those that fit in memory.
spec data Fates<G: Key + Owned + Copy> { list: List<Fate<G>> }

// A latency goes into its group's histogram, and everything else but the count stays as it was.
proof fn binning_extends<G: Key + Owned + Copy>(
  earlier: Report<G>,
  later: Report<G>,
  group: G,
  latency: u64,
  max_runs: RunLimit,
) {
  require later.record_count == earlier.record_count + 1 and later.precision == earlier.precision
  require later.trace_count == earlier.trace_count
  require later.unreadable == earlier.unreadable
    and later.unreadable_count == earlier.unreadable_count
    and later.kind_counts == earlier.kind_counts
  require every other: G {
    later.count_in(other) == earlier.count_in(other) + Int(group == other)
      and every index in 0..bucket_count(later.precision) {
        later.count_at(other, index)
          == earlier.count_at(other, index)
            + Int(group == other and bounds_of(index, later.precision).contains(latency))
      }
  }

  claim later.extends(earlier, [:counted(group, latency)], max_runs)

  prove every start: Fates<G> {
    if earlier.describes(start.list, max_runs) {
      later.describes(start.list + [:counted(group, latency)], max_runs)
    }
  } by {
    all = start.list + [Fate<G>.counted(group, latency)]
    unfold earlier.describes(start.list, max_runs)
    prove identical(all[..all.size - 1], start.list)
    prove problems_in(all) == problems_in(start.list)
    prove every other: G {
      latencies_in(all, other)
        == latencies_in(start.list, other) + if group == other { [latency] } else { [] }
    }

    prove later.bins_latencies(all)
    unfold later.describes(all, max_runs)
  }

  unfold later.extends(earlier, [:counted(group, latency)], max_runs)
}

// An unreadable record is counted, and is listed if it continues the last run or there's room for
// another. Everything else stays as it was.
proof fn listing_extends<G: Key + Owned + Copy>(
  earlier: Report<G>,
  later: Report<G>,
  problem: Problem,
  max_runs: RunLimit,
) {
  spec index = earlier.record_count
  spec is_continued = earlier.unreadable.last() is some(last) and continues(last, index, problem)

  require later.record_count == index + 1 and identical(later.groups, earlier.groups)
  require later.trace_count == earlier.trace_count
  require later.unreadable_count == earlier.unreadable_count + 1
  require every kind: ProblemKind {
    later.count_unreadable(kind) == earlier.count_unreadable(kind) + Int(kind == problem.kind())
  }

  require if is_continued or earlier.unreadable.size < max_runs {
    listed(later.unreadable) == listed(earlier.unreadable) + [(index, problem)]
      and later.unreadable.size == earlier.unreadable.size + Int(not is_continued)
  } else {
    later.unreadable == earlier.unreadable
  }

  claim later.extends(earlier, [:unreadable(problem)], max_runs)

  prove every start: Fates<G> {
    if earlier.describes(start.list, max_runs) {
      later.describes(start.list + [:unreadable(problem)], max_runs)
    }
  } by {
    all = start.list + [Fate<G>.unreadable(problem)]
    problems = problems_in(start.list)
    kept = listed(earlier.unreadable)
    unfold earlier.describes(start.list, max_runs)
    prove identical(all[..all.size - 1], start.list)
    prove problems_in(all) == problems + [(index, problem)]
    prove every group: G { latencies_in(all, group) == latencies_in(start.list, group) }
    prove later.bins_latencies(all)

    // Once a record has been left out, it lies between the last run and any later record.
    if earlier.unreadable.last() is some(last) and kept.size < problems.size {
      prove kept.size > 0 and kept[kept.size - 1].0 == last.index + last.count - 1
      prove problems[kept.size - 1].0 < problems[kept.size].0 < index
      prove not is_continued
    }

    prove later.counts_problems(problems_in(all))
    prove later.lists_problems(problems_in(all), max_runs)
    unfold later.describes(all, max_runs)
  }

  unfold later.extends(earlier, [:unreadable(problem)], max_runs)
}

spec fn Report.count_at(self, group: G, index: Int) -> Int {
  if @groups.get(group) is some(found) { found.count_at(index) } else { 0 }
}
