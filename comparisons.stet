// Compares a candidate's report with a baseline's, group by group.

part comparison_laws, overall_laws

import ./changes { Verdict, could_be_slower, exact_verdict, judge_buckets }
import ./fates { Fate, latencies_in }
import ./histogram { Bucket, Histogram, Percent, sorted_percentile }
import ./printing { comparison_summary }
import ./reports { Report, group_percentiles }

pub const default_tolerance: Percent = 5

// It doesn't hold its tolerance, so that comparisons which reach the same verdicts are equal.
pub type Comparison<G: Key + Owned + Copy> {
  // In the baseline's order, and then the candidate's other groups in its order.
  pub readonly groups: Map<G, GroupComparison>,
  pub readonly baseline: RecordCounts,
  pub readonly candidate: RecordCounts,
  overall: Verdict?,
}

Comparison is Equal

// record_count includes the records that couldn't be read, which could hide slow commands.
pub data RecordCounts { record_count: Size, unreadable_count: Size }

// A group is gone if only the baseline has it, and new if only the candidate does.
pub type Presence = both | gone | new

pub data GroupComparison {
  presence: Presence,
  baseline_count: Size,
  candidate_count: Size,
  // In the order that they were asked for. A group that's gone or new has none.
  percentiles: List<PercentileComparison>,
}

pub data PercentileComparison {
  percent: Percent,
  baseline: Bucket,
  candidate: Bucket,
  verdict: Verdict,
}

pub fn compare_reports<G: Key + Owned + Copy>(
  baseline: Report<G>,
  candidate: Report<G>,
  percents: [Percent],
  tolerance: Percent,
) -> Comparison<G> {
  claim result.compares(baseline, candidate, percents, tolerance)

  names = baseline.groups.keys() + candidate.groups.keys()
  var groups = Map<G, GroupComparison>()
  for at, group in names {
    invariant every name: G { groups.has(name) == names[..at].has(name) }
    invariant every name, found in groups {
      is_right_for_group(found, baseline, candidate, name, percents, tolerance)
    }

    if not groups.has(group) {
      groups[group] = compare_group(baseline, candidate, group, percents, tolerance)
    }
  }

  overall = judge_groups(groups, tolerance)
  Comparison {
    groups,
    baseline: record_counts(baseline),
    candidate: record_counts(candidate),
    overall,
  }
}

fn compare_group<G: Key + Owned + Copy>(
  baseline: Report<G>,
  candidate: Report<G>,
  group: G,
  percents: [Percent],
  tolerance: Percent,
) -> GroupComparison {
  claim if baseline.groups.has(group) or candidate.groups.has(group) {
    is_right_for_group(result, baseline, candidate, group, percents, tolerance)
  }

  before = baseline.groups.get(group) else return unmatched(:new, 0, candidate.count_in(group))
  after = candidate.groups.get(group) else return unmatched(:gone, before.total, 0)
  GroupComparison {
    presence: :both,
    baseline_count: before.total,
    candidate_count: after.total,
    percentiles: compare_percentiles(before, after, percents, tolerance),
  }
}

fn unmatched(presence: Presence, baseline_count: Size, candidate_count: Size) -> GroupComparison {
  GroupComparison { presence, baseline_count, candidate_count, percentiles: [] }
}

fn compare_percentiles(
  before: Histogram,
  after: Histogram,
  percents: [Percent],
  tolerance: Percent,
) -> List<PercentileComparison> {
  baselines = group_percentiles(before, percents)
  candidates = group_percentiles(after, percents)
  List.filled_by(percents.size, at => PercentileComparison {
    percent: percents[at],
    baseline: baselines[at],
    candidate: candidates[at],
    verdict: judge_buckets(baselines[at], candidates[at], tolerance),
  })
}

fn record_counts<G: Key + Owned + Copy>(report: Report<G>) -> RecordCounts {
  RecordCounts { record_count: report.record_count, unreadable_count: report.unreadable_count }
}

// Returns slower if any percentile of any group is, or else faster if any is, or else same. It's
// unsure if an unsure percentile could change that, and none if no percentile was compared.
pub fn Comparison.overall_verdict(self) -> Verdict? { @overall }

fn judge_groups<G: Key + Owned + Copy>(
  groups: Map<G, GroupComparison>,
  tolerance: Percent,
) -> Verdict? {
  if not has_percentile(groups, _ => true) { return none }
  if has_percentile(groups, row => row.verdict == :slower) { return :slower }
  if has_percentile(groups, row => could_be_slower(row.baseline, row.candidate, tolerance)) {
    return :unsure
  }

  if has_percentile(groups, row => row.verdict == :faster) { return :faster }
  if has_percentile(groups, row => row.verdict == :unsure) { return :unsure }
  :same
}

fn has_percentile<G: Key + Owned + Copy>(
  groups: Map<G, GroupComparison>,
  is_wanted: fn(PercentileComparison) -> Bool,
) -> Bool {
  groups.any((_, group) => group.percentiles.any(is_wanted))
}

// Returns a table with each group's counts and then its percentiles, each side's unreadable
// records, and the overall verdict.
pub fn Comparison.summary<G: Key + Owned + Copy + Shown>(self) -> Text { comparison_summary(self) }
