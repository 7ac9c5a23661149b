// What a comparison's overall verdict says about its percentiles, and about the latencies.

part of comparisons

spec fn Comparison.has_verdict(self, verdict: Verdict) -> Bool {
  @has_row(row => row.verdict == verdict)
}

// Slower outranks faster, and faster outranks same. The next law says when it's unsure.
pub proof fn overall_follows_the_percentiles<G: Key + Owned + Copy>(
  comparison: Comparison<G>,
  baseline: Report<G>,
  candidate: Report<G>,
  percents: [Percent],
  tolerance: Percent,
) {
  spec overall = comparison.overall_verdict()

  require comparison.compares(baseline, candidate, percents, tolerance)

  claim (overall == :slower) == comparison.has_verdict(:slower)
  claim if overall == :faster { comparison.has_verdict(:faster) }
  claim if overall == :same {
    not comparison.has_verdict(:faster) and not comparison.has_verdict(:unsure)
  }
}

// It's unsure just when latencies from the compared buckets could give two overall verdicts,
// whatever the two precisions. Any other latencies give one that's between these two.
pub proof fn overall_is_unsure_only_if_latencies_disagree<G: Key + Owned + Copy>(
  comparison: Comparison<G>,
  baseline: Report<G>,
  candidate: Report<G>,
  percents: [Percent],
  tolerance: Percent,
) {
  spec at_best =
    comparison.overall_given(row => exact_verdict(row.baseline.high, row.candidate.low, tolerance))
  spec at_worst =
    comparison.overall_given(row => exact_verdict(row.baseline.low, row.candidate.high, tolerance))

  require comparison.compares(baseline, candidate, percents, tolerance)

  claim (comparison.overall_verdict() == :unsure) == (at_best != at_worst)

  prove every _, found in comparison.groups {
    every row in found.percentiles {
      row.baseline.low <= row.baseline.high and row.candidate.low <= row.candidate.high
    }
  }

  prove every _, found in comparison.groups {
    every row in found.percentiles { has_ordered_extremes(row, tolerance) }
  }
}

// Its verdict is the one that its best and worst latencies share, if they do, and the best are no
// slower than the worst.
spec fn has_ordered_extremes(row: PercentileComparison, tolerance: Percent) -> Bool {
  best = exact_verdict(row.baseline.high, row.candidate.low, tolerance)
  worst = exact_verdict(row.baseline.low, row.candidate.high, tolerance)
  if best == worst {
    row.verdict == best
  } else {
    row.verdict == :unsure and best != :slower and worst != :faster
  }
}

// The overall verdict if each percentile's latencies were known exactly, and gave this verdict.
spec fn Comparison.overall_given(self, verdict_of: fn(PercentileComparison) -> Verdict) -> Verdict {
  if @has_row(row => verdict_of(row) == :slower) { return :slower }
  if @has_row(row => verdict_of(row) == :faster) { return :faster }
  :same
}

spec fn Comparison.has_row(self, is_wanted: fn(PercentileComparison) -> Bool) -> Bool {
  any _, found in @groups {
    any row in found.percentiles { is_wanted(row) }
  }
}

// A comparison of nothing never passes for same, and any other has an overall verdict.
pub proof fn overall_needs_a_shared_group<G: Key + Owned + Copy>(
  comparison: Comparison<G>,
  baseline: Report<G>,
  candidate: Report<G>,
  percents: [Percent],
  tolerance: Percent,
) {
  require comparison.compares(baseline, candidate, percents, tolerance)

  claim (comparison.overall_verdict() is not none)
    == (percents.size > 0
      and any group: G { baseline.groups.has(group) and candidate.groups.has(group) })
}

// The order of each side's groups doesn't affect it, and nor does the order of the percentiles.
pub proof fn overall_ignores_order<G: Key + Owned + Copy>(
  comparison: Comparison<G>,
  baseline: Report<G>,
  candidate: Report<G>,
  percents: [Percent],
  other: Comparison<G>,
  other_baseline: Report<G>,
  other_candidate: Report<G>,
  other_percents: [Percent],
  tolerance: Percent,
) {
  require comparison.compares(baseline, candidate, percents, tolerance)
  require other.compares(other_baseline, other_candidate, other_percents, tolerance)
  require is_permutation(percents, other_percents)
  require every group: G {
    identical(baseline.groups.get(group), other_baseline.groups.get(group))
      and identical(candidate.groups.get(group), other_candidate.groups.get(group))
  }

  claim comparison.overall_verdict() == other.overall_verdict()

  prove comparison.has_rows_of(other) by {
    prove every at in 0..other_percents.size { percents.has(other_percents[at]) }
    prove every group, found in other.groups {
      every at, row in found.percentiles {
        percents.find(other_percents[at]) is some(own_at)
          and comparison.groups.get(group) is some(own)
          and own.percentiles.get(own_at) == row
      }
    }
  }

  prove other.has_rows_of(comparison) by {
    prove every at in 0..percents.size { other_percents.has(percents[at]) }
    prove every group, found in comparison.groups {
      every at, row in found.percentiles {
        other_percents.find(percents[at]) is some(own_at)
          and other.groups.get(group) is some(own)
          and own.percentiles.get(own_at) == row
      }
    }
  }

  same_rows_agree(comparison, other, tolerance)
}

spec fn Comparison.has_rows_of(self, other: Comparison<G>) -> Bool {
  every group, found in other.groups {
    every row in found.percentiles { @groups.get(group) is some(own) and own.percentiles.has(row) }
  }
}

proof fn same_rows_agree<G: Key + Owned + Copy>(
  first: Comparison<G>,
  second: Comparison<G>,
  tolerance: Percent,
) {
  require first.has_rows_of(second), second.has_rows_of(first)

  claim judge_groups(first.groups, tolerance) == judge_groups(second.groups, tolerance)
}

// Some percentile of a group that both sides have gets this verdict, if its latencies are sorted.
spec fn sorting_finds<G: Key + Owned + Copy>(
  verdict: Verdict,
  baseline_records: [Fate<G>],
  candidate_records: [Fate<G>],
  percents: [Percent],
  tolerance: Percent,
) -> Bool {
  any group: G {
    any at in 0..percents.size {
      sorted_verdict(baseline_records, candidate_records, group, percents[at], tolerance) == verdict
    }
  }
}

// Any overall verdict but unsure is the one that sorting the latencies themselves would reach. So
// it's never same or faster when some percentile is really slower.
pub proof fn overall_is_found_by_sorting<G: Key + Owned + Copy>(
  comparison: Comparison<G>,
  baseline: Report<G>,
  candidate: Report<G>,
  percents: [Percent],
  tolerance: Percent,
  baseline_records: [Fate<G>],
  candidate_records: [Fate<G>],
) {
  spec is_slower = sorting_finds(:slower, baseline_records, candidate_records, percents, tolerance)
  spec is_faster = sorting_finds(:faster, baseline_records, candidate_records, percents, tolerance)

  require comparison.compares(baseline, candidate, percents, tolerance)
  require baseline.tallies(baseline_records), candidate.tallies(candidate_records)

  // No list that can be sorted is longer.
  require every group: G {
    latencies_in(baseline_records, group).size <= 1 << 48
      and latencies_in(candidate_records, group).size <= 1 << 48
  }

  claim if comparison.overall_verdict() == :slower { is_slower }
  claim if comparison.overall_verdict() == :faster { is_faster and not is_slower }
  claim if comparison.overall_verdict() == :same { not is_faster and not is_slower }

  prove every group, found in comparison.groups {
    every at, row in found.percentiles {
      row.verdict == :unsure
        or row.verdict
          == sorted_verdict(baseline_records, candidate_records, group, percents[at], tolerance)
    }
  } by {
    a_verdict_is_found_by_sorting(
      comparison, baseline, candidate, percents, tolerance, baseline_records, candidate_records,
      group, at,
    )
  }

  prove every group: G {
    every at in 0..percents.size {
      match sorted_verdict(baseline_records, candidate_records, group, percents[at], tolerance) {
        :slower => comparison.overall_verdict() != :faster and comparison.overall_verdict() != :same
        :faster => comparison.overall_verdict() != :same
        else => true
      }
    }
  } by {
    no_change_is_hidden(
      comparison, baseline, candidate, percents, tolerance, baseline_records, candidate_records,
      group, at,
    )
  }
}

// What an overall verdict of faster or same rules out for one percentile's sorted latencies.
proof fn no_change_is_hidden<G: Key + Owned + Copy>(
  comparison: Comparison<G>,
  baseline: Report<G>,
  candidate: Report<G>,
  percents: [Percent],
  tolerance: Percent,
  baseline_records: [Fate<G>],
  candidate_records: [Fate<G>],
  group: G,
  at: Int,
) {
  require comparison.compares(baseline, candidate, percents, tolerance)
  require baseline.tallies(baseline_records), candidate.tallies(candidate_records)
  require 0 <= at < percents.size

  spec sorted = sorted_verdict(baseline_records, candidate_records, group, percents[at], tolerance)

  claim if comparison.overall_verdict() == :faster { sorted != :slower }
  claim if comparison.overall_verdict() == :same { sorted != :slower and sorted != :faster }

  if sorted is not none {
    reports.a_groups_percentile_is_found_by_sorting(baseline, baseline_records, group, percents[at])
    reports.a_groups_percentile_is_found_by_sorting(
      candidate,
      candidate_records,
      group,
      percents[at],
    )

    // An importer has no saved proofs, and without this step has a long search for the next.
    prove comparison.groups.get(group) is some(found)
      and found.percentiles.get(at) is some(row)
      and sorted_percentile(latencies_in(baseline_records, group), percents[at]) is some(before)
      and sorted_percentile(latencies_in(candidate_records, group), percents[at]) is some(after)
      and row.baseline.low <= before <= row.baseline.high
      and row.candidate.low <= after <= row.candidate.high
    prove comparison.groups.get(group) is some(found)
      and found.percentiles.get(at) is some(row)
      and (row.verdict == :unsure or row.verdict == sorted)
      and (sorted != :slower or could_be_slower(row.baseline, row.candidate, tolerance))
  }
}
