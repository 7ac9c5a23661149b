// Makes one report of several, each of which may be a pool itself.

part of reports

pub fn pool_reports<G: Key + Owned + Copy>(reports: [Report<G>], max_runs: RunLimit) -> Report<G>
    fails BadPool {
  claim succeeds == can_pool(reports)
  claim if succeeds { result.is_pool_of(reports, max_runs) }

  precision = reports.map(report => report.precision).min() else fail BadPool.no_reports

  // A new report covers one empty trace, so traces counts only those that have been pooled.
  var pooled = new_report<G>(precision), traces: Size = 0
  for at, report in reports {
    invariant pooled.precision == precision
    invariant traces == reports[..at].sum(done => done.trace_count)
    invariant if at == 0 { pooled.unreadable.is_empty() } else { pooled.trace_count == traces }
    invariant pooled.sums_counts(reports[..at])
    invariant pooled.sums_groups(reports[..at])
    invariant pooled.lists_runs(reports[..at], max_runs)

    // Pooling can double a count at no cost, so a caller can reach the largest.
    if max(traces + report.trace_count, pooled.record_count + report.record_count)
        > Size.largest() {
      fail BadPool.too_large
    }

    pooled.add_groups_of(report)
    pooled.add_unreadable_of(report, first_trace: traces, max_runs: max_runs)
    traces += report.trace_count
  }

  pooled
}

fn Report.add_groups_of(edit self, other: Report<G>) {
  require @precision <= other.precision and @record_count + other.record_count <= Size.largest()

  claim @record_count == old @record_count + other.record_count - other.unreadable_count
  claim @precision == old @precision
    and @unreadable == old @unreadable
    and @unreadable_count == old @unreadable_count
    and @kind_counts == old @kind_counts
  claim every group: G { @has_added(old self, other, group) }

  for group, latencies in other.groups {
    invariant @record_count == @groups.values().sum(found => found.total) + @unreadable_count
    invariant every _, found in @groups { found.precision == @precision and found.total > 0 }
    invariant @record_count + _rest.entry_list().sum(entry => entry.value.total)
      == old @record_count + other.record_count - other.unreadable_count
    invariant every some_group: G {
      if _rest.has(some_group) {
        identical(@groups.get(some_group), (old @groups).get(some_group))
      } else {
        @has_added(old self, other, some_group)
      }
    }

    @groups.get_or_insert(group, Histogram(@precision)).add_all(latencies)
    @record_count += latencies.total
  }
}

// Takes in the other report's traces as the last ones, numbered from first_trace.
fn Report.add_unreadable_of(edit self, other: Report<G>, first_trace: Size, max_runs: RunLimit) {
  require @unreadable.size <= max_runs and (@unreadable.is_empty() or first_trace == @trace_count)
  require max(first_trace + other.trace_count, @record_count + other.unreadable_count)
    <= Size.largest()

  claim @precision == old @precision and identical(@groups, old @groups)
  claim @trace_count == first_trace + other.trace_count
  claim @record_count == old @record_count + other.unreadable_count
  claim @unreadable_count == old @unreadable_count + other.unreadable_count
  claim every kind: ProblemKind {
    @count_unreadable(kind) == (old self).count_unreadable(kind) + other.count_unreadable(kind)
  }

  claim @unreadable.size == min(old @unreadable.size + other.unreadable.size, max_runs)
  claim (old @unreadable).is_prefix_of(@unreadable)
  claim every at in old @unreadable.size..@unreadable.size {
    original = other.unreadable[at - old @unreadable.size]
    is_renumbered(@unreadable[at], original, first_trace + original.trace)
  }

  kept = other.unreadable.first_items(max_runs - @unreadable.size)
  added = kept.map(run => Unreadable { ..run, trace: first_trace + run.trace })
  proof renumbered_runs_hold_no_more(added, other.unreadable)
  @unreadable.append(added)
  for at in 0..@kind_counts.size {
    invariant every kind in 0..@kind_counts.size {
      @kind_counts[kind]
        == old @kind_counts[kind] + if kind < at { other.kind_counts[kind] } else { 0 }
    }

    @kind_counts[at] += other.kind_counts[at]
  }

  @unreadable_count += other.unreadable_count
  @record_count += other.unreadable_count
  @trace_count = first_trace + other.trace_count
}
