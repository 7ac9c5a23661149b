fn histogram_of(latencies: [u64], precision: Precision = default_precision) -> Histogram {
  var histogram = Histogram(precision)
  for latency in latencies { histogram.add(latency) }
  histogram
}

test "latencies are counted in buckets with exact edges" {
  expect histogram_of([1000, 3, 17, 19, 16, 20], precision: 2).buckets() == [
    Bucket { low: 3, high: 3, count: 1 },
    Bucket { low: 16, high: 19, count: 3 },
    Bucket { low: 20, high: 23, count: 1 },
    Bucket { low: 896, high: 1023, count: 1 },
  ]
}

test "an empty histogram has no buckets and no percentiles" {
  expect Histogram().buckets() == [] and Histogram().percentile(50) is none
  expect Histogram().percentiles([50]) is none and Histogram().percentiles([]) is none
}

test "a percentile's rank is exact" {
  histogram = histogram_of(List.filled_by(1000, n => u64(n + 1)), precision: 10)
  expect histogram.percentile(0)?.low == 1
  expect histogram.percentile(50)?.low == 500
  expect histogram.percentile(99.9)?.low == 999
  expect histogram.percentile(99.900001)?.low == 1000
  expect histogram.percentile(100)?.low == 1000
}

test "the smallest and largest latencies fit at any precision" {
  histogram = histogram_of([u64.max_value(), 0], each(0, 7, 16))
  expect histogram.percentile(50)?.high == 0
  expect histogram.percentile(100)?.high == u64.max_value()
}

test "each bucket counts the latencies between its edges" (latencies: [u64], precision: Precision) {
  used = histogram_of(latencies, precision).buckets()
  for latency in latencies {
    expect used.count(bucket => bucket.low <= latency <= bucket.high) == 1
  }

  for bucket in used {
    expect bucket.count == latencies.count(latency => bucket.low <= latency <= bucket.high)
  }
}

type Permille = Int where 0 <= it <= 1000

test "a percentile's bucket holds what sorting finds" (
  latencies: [u64],
  precision: Precision,
  permille: Permille,
) {
  found = histogram_of(latencies, precision).percentile(Percent.units(permille * 100_000))
  for position, latency in latencies.sorted() {
    if (position + 1) * 1000 >= permille * latencies.size {
      expect found is some(bucket) and bucket.low <= latency <= bucket.high
      return
    }
  }

  expect found is none
}

test "percentiles that are asked for together are those that each gives by itself" (
  first: u64,
  rest: [u64],
  precision: Precision,
  percents: [Percent],
) {
  histogram = histogram_of([first] + rest, precision)
  expect histogram.percentiles(percents)
    == percents.filter_map(percent => histogram.percentile(percent))
}

test "one slow command doesn't take a count for every bucket below it" {
  expect histogram_of([1 << 47]).counts.size == 1
}

test "a finer bucket's count goes to the coarser bucket that contains it" {
  var histogram = histogram_of([1004, 900], precision: 7)
  histogram.add_all(histogram_of([1000, 1003, 1007, u64.max_value()], precision: 10))
  expect histogram.buckets() == [
    Bucket { low: 900, high: 903, count: 1 },
    Bucket { low: 1000, high: 1003, count: 2 },
    Bucket { low: 1004, high: 1007, count: 2 },
    Bucket { low: u64.max_value() - ((1 << 56) - 1), high: u64.max_value(), count: 1 },
  ]
}

test "adding a histogram is the same as adding its latencies" (
  first: [u64],
  second: [u64],
  precisions: (Precision, Precision),
) {
  coarse = min(precisions.0, precisions.1)
  var histogram = histogram_of(first, coarse)
  histogram.add_all(histogram_of(second, max(precisions.0, precisions.1)))
  expect histogram == histogram_of(first + second, coarse)
}
