// Writes the summaries of reports and comparisons. A method has to be in its type's module, so each
// `summary` just calls a function here. The words for each problem are in problems.stet.

import unicode
import ./comparisons { Comparison }
import ./histogram { Bucket, Percent }
import ./problems { ProblemKind }
import ./reports { KindCounts, Report, RunLimit, Unreadable, group_percentiles }

pub fn report_summary<G: Key + Owned + Copy + Shown>(
  report: Report<G>,
  percents: [Percent],
  max_runs: RunLimit,
) -> Text {
  var text = report_table(report, percents)
  text.add(unreadable_line(report.unreadable_count, report.record_count))
  for run in report.unreadable.first_items(max_runs) {
    text.add(if report.trace_count > 1 { "  trace {run.trace}, {run}\n" } else { "  {run}\n" })
  }

  unshown = report.count_after_runs(max_runs)
  if unshown.sum() > 0 {
    text.add("  and {unshown.sum()} more ({kinds_text(unshown)})\n")
  }

  text
}

fn report_table<G: Key + Owned + Copy + Shown>(report: Report<G>, percents: [Percent]) -> Text {
  var heading: List<Text> = ["group", "count"]
  for percent in percents { heading.push(percentile_name(percent)) }

  var rows = [heading].list()
  for group, latencies in report.groups {
    var row: List<Text> = ["{group}", "{latencies.total}"]
    for bucket in group_percentiles(latencies, percents) { row.push(edges_text(bucket)) }
    rows.push(row)
  }

  table_text(rows, columns: percents.size + 2)
}

pub fn comparison_summary<G: Key + Owned + Copy + Shown>(comparison: Comparison<G>) -> Text {
  var text = comparison_table(comparison)
  for (side, counts) in [("baseline", comparison.baseline), ("candidate", comparison.candidate)] {
    text.add("{side}: {unreadable_line(counts.unreadable_count, counts.record_count)}")
  }

  text.add("overall: {comparison.overall_verdict()?.name else "-"}\n")
  text
}

fn comparison_table<G: Key + Owned + Copy + Shown>(comparison: Comparison<G>) -> Text {
  var rows: List<List<Text>> = [["group", "measure", "baseline", "candidate", "change", "verdict"]]
  for name, group in comparison.groups {
    presence = if group.presence == :both { "-" } else { group.presence.name }
    rows.push([
      "{name}",
      "count",
      "{group.baseline_count}",
      "{group.candidate_count}",
      "-",
      presence,
    ])
    for found in group.percentiles {
      rows.push([
        "{name}",
        percentile_name(found.percent),
        edges_text(found.baseline),
        edges_text(found.candidate),
        change_text(found.baseline, found.candidate),
        found.verdict.name,
      ])
    }
  }

  table_text(rows, columns: 6)
}

// The groups' names are aligned left, and all the other columns right.
fn table_text(rows: [List<Text>], columns: Int) -> Text {
  require columns >= 1

  unicode.format_table(rows, [unicode.Align.left] + List.filled(columns - 1, unicode.Align.right))
}

fn unreadable_line(unreadable_count: Size, record_count: Size) -> Text {
  "{unreadable_count} of {record_count} records couldn't be read\n"
}

pub fn run_text(run: Unreadable) -> Text {
  which = if run.count == 1 {
    "record {run.index}"
  } else {
    "records {run.index} to {run.index + run.count - 1}"
  }

  "{which}, at byte {run.offset}: {run.problem}"
}

fn kinds_text(counts: KindCounts) -> Text {
  ProblemKind.all
    .filter(kind => counts[Int(kind)] > 0)
    .map(kind => "{counts[Int(kind)]} {kind.words}")
    .join(", ")
}

fn percentile_name(percent: Percent) -> Text { "p{percent.text().without_trailing_zeros()}" }

fn edges_text(bucket: Bucket) -> Text {
  if bucket.low == bucket.high { "{bucket.low}" } else { "{bucket.low}-{bucket.high}" }
}

// Returns the least and the greatest change that the buckets allow, as percents of the baseline.
// They're rounded outward, so the true change is between them.
fn change_text(baseline: Bucket, candidate: Bucket) -> Text {
  least = change_in_permille(baseline.high, candidate.low, :floor) else return "-"
  greatest = change_in_permille(baseline.low, candidate.high, :ceiling) else return "-"
  if least == greatest {
    signed_percent(least)
  } else {
    "{signed_percent(least)} to {signed_percent(greatest)}"
  }
}

// Returns none if the baseline is 0.
fn change_in_permille(baseline: u64, candidate: u64, rounding: Round) -> i128? {
  ((i128(candidate) - baseline) * 1000).div_round(baseline, rounding)
}

fn signed_percent(permille: i128) -> Text {
  "{if permille < 0 { "-" } else { "+" }}{(permille / 10).abs()}.{(permille % 10).abs()}%"
}
