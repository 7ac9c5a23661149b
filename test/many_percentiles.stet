// Summarizes and compares reports that have many buckets, at many percentiles.
import random
import tracelat { Percent, Report }
import ./numbers { report_of_numbers }

// From 16 µs to 67 ms, in nanosecond ticks.
fn random_latencies(count: Int, seed: u64) -> List<u64> {
  var rng = random.new(seed)
  List.filled_by(count, _ => {
    base = 1 << rng.between(14, 25)
    u64(base + rng.below(base))
  })
}

fn finest_report(latencies: [u64]) -> Report<Int> {
  report_of_numbers(latencies, group: 0, precision: 16)
}

// Evenly spaced percents up to 100: rising, falling and shuffled.
fn orders_of(count: Int) -> List<List<Percent>> {
  rising = List.filled_by(count, at => Percent.units((at + 1) * 100_000_000 / count))
  var shuffled = copy rising, rng = random.new(3)
  rng.shuffle(edit shuffled)
  [rising, rising.reversed(), shuffled]
}

fn holds_percentile(bucket: tracelat.Bucket, sorted: [u64], percent: Percent) -> Bool {
  bucket.low <= sorted[(sorted.size * percent.units).ceil_div(100_000_000) - 1] <= bucket.high
}

// Two traces of 5 million commands, at every tenth of a percent.
fn check_a_plot() {
  before = random_latencies(5_000_000, seed: 1).sorted()
  after = random_latencies(5_000_000, seed: 2).sorted()
  baseline = finest_report(random_latencies(5_000_000, seed: 1))
  candidate = finest_report(random_latencies(5_000_000, seed: 2))
  for percents in orders_of(1000) {
    start = Clock.monotonic()
    rows = tracelat.compare(baseline, candidate, percents).groups[0].percentiles
    summary = baseline.summary(percents)
    time = Clock.monotonic() - start
    if time >= 10s { panic("1,000 percentiles took {time}") }

    if rows.map(row => row.percent) != percents { panic("the rows are out of order") }
    cells = summary.lines()[1].words().list()[2..]
    for at, row in rows {
      if not holds_percentile(row.baseline, before, row.percent)
          or not holds_percentile(row.candidate, after, row.percent)
          or cells[at] != edges_of(row.baseline) {
        panic("p{row.percent} is wrong")
      }

      // Asking for all 1,000 by themselves would take minutes.
      if at % 250 == 0 and baseline.groups[0].percentile(row.percent) != row.baseline {
        panic("p{row.percent} is different by itself")
      }
    }
  }
}

fn edges_of(bucket: tracelat.Bucket) -> Text {
  if bucket.low == bucket.high { "{bucket.low}" } else { "{bucket.low}-{bucket.high}" }
}

type Job = summarize | compare

fn time_of(job: Job, report: Report<Int>, percents: [Percent]) -> Duration {
  start = Clock.monotonic()
  text = match job {
    :summarize => report.summary(percents)
    :compare => tracelat.compare(report, report, percents).summary()
  }

  if not text.contains("p100") { panic("a percentile is missing") }
  Clock.monotonic() - start
}

// Many buckets and many percentiles together cost about what they cost apart. The margin is for a
// busy machine, and is far less than even one cheap pass over the buckets for each percentile.
fn check_that_costs_add() {
  large = finest_report(random_latencies(2_000_000, seed: 1))
  tiny = finest_report([1])
  for job in Job.all {
    for_buckets = time_of(job, large, [100])
    for count in [10, 100, 1000, 100_000] {
      for percents in orders_of(count) + [List.filled(count, Percent(100))] {
        apart = for_buckets + time_of(job, tiny, percents)
        if time_of(job, large, percents) > apart * 10 + 1s {
          panic("the time grows with the buckets times the percentiles")
        }
      }
    }
  }
}

fn main() {
  check_that_costs_add()
  check_a_plot()
}
