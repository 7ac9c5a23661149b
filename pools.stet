// Makes one report of several, each of which may be a pool itself.

part of reports

pub type BadPool =
  | no_reports
  // Its records or its traces are more than a Size can count.
  | too_large

BadPool is Shown {
  fn text(self) -> Text {
    match self {
      :no_reports => "there are no reports to pool"
      :too_large => "a pool can't cover more than 2^56 records or traces"
    }
  }
}

pub fn pool_reports<G: Key + Owned + Copy>(reports: [Report<G>], max_runs: RunLimit) -> Report<G>
    fails BadPool {
  precision = reports.map(report => report.precision).min() else fail BadPool.no_reports
  trace_count = total_of(reports.map(report => report.trace_count))
  record_count = total_of(reports.map(report => report.record_count))
  Report {
    precision,
    trace_count,
    record_count,
    groups: pooled_groups(reports, precision),
    unreadable: pooled_runs(reports, max_runs),
    unreadable_count: reports.sum(report => report.unreadable_count),
    kind_counts: arrays.map(
      ProblemKind.all,
      kind => Size(reports.sum(report => report.count_unreadable(kind))),
    ),
  }
}

// Pooling can double a count at no cost, so a caller can reach the largest.
fn total_of(counts: [Size]) -> Size fails BadPool {
  var total: Size = 0
  for count in counts { total = Size.of(total + count) else fail BadPool.too_large }
  total
}

fn pooled_groups<G: Key + Owned + Copy>(
  reports: [Report<G>],
  precision: Precision,
) -> Map<G, Histogram> {
  var groups = Map<G, Histogram>()
  for report in reports {
    for group, latencies in report.groups {
      groups.get_or_insert(group, Histogram(precision)).add_all(latencies)
    }
  }

  groups
}

fn pooled_runs<G: Key + Owned + Copy>(
  reports: [Report<G>],
  max_runs: RunLimit,
) -> List<Unreadable> {
  var runs = List<Unreadable>(), earlier_traces = 0
  for report in reports {
    for run in report.unreadable.first_items(max_runs - runs.size) {
      runs.push(Unreadable { ..run, trace: earlier_traces + run.trace })
    }

    earlier_traces += report.trace_count
  }

  runs
}
