// What it means for a comparison to be right about its two reports.

part of comparisons

// It has each group that either report has and no other, both reports' counts of records, and
// the overall verdict on those groups.
internal spec fn Comparison.compares(
  self,
  baseline: Report<G>,
  candidate: Report<G>,
  percents: [Percent],
  tolerance: Percent,
) -> Bool {
  (every group: G {
    @groups.has(group) == (baseline.groups.has(group) or candidate.groups.has(group))
  })
    and (every group, found in @groups {
      is_right_for_group(found, baseline, candidate, group, percents, tolerance)
    })
    and @baseline.record_count == baseline.record_count
    and @baseline.unreadable_count == baseline.unreadable_count
    and @candidate.record_count == candidate.record_count
    and @candidate.unreadable_count == candidate.unreadable_count
    and @overall == judge_groups(@groups, tolerance)
}

spec fn is_right_for_group<G: Key + Owned + Copy>(
  found: GroupComparison,
  baseline: Report<G>,
  candidate: Report<G>,
  group: G,
  percents: [Percent],
  tolerance: Percent,
) -> Bool {
  found.baseline_count == baseline.count_in(group)
    and found.candidate_count == candidate.count_in(group)
    and (found.presence == :new) == (found.baseline_count == 0)
    and (found.presence == :gone) == (found.candidate_count == 0)
    and found.percentiles.size == (if found.presence == :both { percents.size } else { 0 })
    and every at, row in found.percentiles {
      row.percent == percents[at]
        and baseline.groups.get(group)?.percentile(row.percent) == row.baseline
        and candidate.groups.get(group)?.percentile(row.percent) == row.candidate
        and row.verdict == judge_buckets(row.baseline, row.candidate, tolerance)
    }
}

// The verdict on the two latencies that sorting finds. It's none if either side lacks the group.
spec fn sorted_verdict<G: Key + Owned + Copy>(
  baseline_records: [Fate<G>],
  candidate_records: [Fate<G>],
  group: G,
  percent: Percent,
  tolerance: Percent,
) -> Verdict? {
  before = try sorted_percentile(latencies_in(baseline_records, group), percent)
  after = try sorted_percentile(latencies_in(candidate_records, group), percent)
  exact_verdict(before, after, tolerance)
}

// Any verdict but unsure is the one that sorting the latencies themselves would reach, whether each
// report is of one trace or is a pool.
pub proof fn a_verdict_is_found_by_sorting<G: Key + Owned + Copy>(
  comparison: Comparison<G>,
  baseline: Report<G>,
  candidate: Report<G>,
  percents: [Percent],
  tolerance: Percent,
  baseline_records: [Fate<G>],
  candidate_records: [Fate<G>],
  group: G,
  at: Int,
) {
  spec before = latencies_in(baseline_records, group)
  spec after = latencies_in(candidate_records, group)

  require comparison.compares(baseline, candidate, percents, tolerance)
  require baseline.tallies(baseline_records), candidate.tallies(candidate_records)
  require 0 <= at < percents.size

  // No list that can be sorted is longer.
  require 1 <= before.size <= 1 << 48, 1 <= after.size <= 1 << 48

  claim comparison.groups.get(group) is some(found)
    and found.percentiles.get(at) is some(row)
    and (row.verdict == :unsure
      or row.verdict
        == sorted_verdict(baseline_records, candidate_records, group, percents[at], tolerance))

  reports.a_groups_percentile_is_found_by_sorting(baseline, baseline_records, group, percents[at])
  reports.a_groups_percentile_is_found_by_sorting(candidate, candidate_records, group, percents[at])
}
