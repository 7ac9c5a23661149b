import ./helpers { bucket_between, exact_bucket }

test "a change of just the tolerance is the same, and one tick more isn't" {
  expect [94, 95, 105, 106].map(
    latency => judge_buckets(exact_bucket(100), exact_bucket(u64(latency)), 5)
  ) == [:faster, :same, :same, :slower]
}

test "the tolerance's last decimal counts, even for the largest latencies" {
  baseline: u64 = 10_000_000_000_000_000_000
  expect judge(baseline, baseline + 100_000_000_000, 0.000001) == :same
  expect judge(baseline, baseline + 100_000_000_001, 0.000001) == :slower
  expect judge(baseline, baseline - 100_000_000_000, 0.000001) == :same
  expect judge(baseline, baseline - 100_000_000_001, 0.000001) == :faster
}

test "buckets get a verdict only if every pair of their latencies gives it" {
  percent = each(0, 10, 50, 100)
  var buckets = List<Bucket>()
  for low in 0..14 {
    for high in low..low + 4 { buckets.push(bucket_between(u64(low), u64(high))) }
  }

  for baseline in buckets {
    for candidate in buckets {
      var found = List<Verdict>()
      for before in Int(baseline.low)..=Int(baseline.high) {
        for after in Int(candidate.low)..=Int(candidate.high) {
          found.push_unique(
            if after * 100 > before * (100 + percent) {
              :slower
            } else if after * 100 < before * (100 - percent) {
              :faster
            } else {
              :same
            }
          )
        }
      }

      expected = if found is [only] { only } else { Verdict.unsure }
      expect judge_buckets(baseline, candidate, Percent(percent)) == expected
    }
  }
}
