// Pools and compares reports that are large in each way that costs time.
import tracelat
import ./numbers { report_of_numbers }

// It uses every bucket of the finest precision but the first.
fn has_right_buckets() -> Bool {
  var lows = List.filled_by(1 << 16, n => u64(n))
  for shift in 0..48 {
    for kept in (1 << 16)..(2 << 16) { lows.push(u64(kept) << shift) }
  }

  finest = report_of_numbers(lows, group: 0, precision: 16)
  coarse = report_of_numbers(lows, group: 0, precision: 7)
  doubled = tracelat.pool([finest, finest])
  tracelat.pool([doubled, coarse]).groups
      == report_of_numbers(lows + lows + lows, group: 0, precision: 7).groups
    and tracelat.compare(finest, doubled).groups[0].percentiles.all(p => p.verdict == :same)
}

// Each report has a run and a group of its own, so a pool that copied itself would take hours.
fn has_right_groups() -> Bool {
  reports = List.filled_by(200_000, at => report_of_numbers([0, 100], group: at, precision: 7))
  pooled = tracelat.pool(reports, max_runs: Int.max_value())
  summary = tracelat.compare(pooled, pooled).summary()
  pooled.groups.size == 200_000
    and pooled.unreadable.last()?.trace == 199_999
    and summary.lines().size == 1 + 200_000 * 6 + 3
    and summary.ends_with("overall: same\n")
}

fn main() {
  if not has_right_buckets() { panic("a pool of 3 million buckets is wrong") }
  if not has_right_groups() { panic("a pool of 200,000 reports is wrong") }
}
