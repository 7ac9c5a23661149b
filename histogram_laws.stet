// What a user reads from a histogram, in terms of the latencies that were added to it.

part of histogram

// Each latency is in a listed bucket, and each of those counts the latencies between its edges.
pub proof fn buckets_count_their_latencies(histogram: Histogram, latencies: [u64]) {
  require histogram.holds(latencies)

  claim every bucket in histogram.buckets() {
    bucket.count == latencies.count(latency => bucket.low <= latency <= bucket.high)
  }

  claim every latency in latencies {
    any bucket in histogram.buckets() { bucket.low <= latency <= bucket.high }
  } by {
    index = index_of(latency, histogram.precision)
    prove histogram.count_at(index) > 0
    prove histogram.buckets().has(histogram.bucket_at(index))
  }
}

// A percentile's bucket holds the latency that sorting finds, which is the first one whose rank
// reaches that percent of them all.
pub proof fn percentile_is_found_by_sorting(
  histogram: Histogram,
  latencies: [u64],
  sorted: [u64],
  percent: Percent,
  rank: Int,
) {
  require histogram.holds(latencies), is_permutation(sorted, latencies), is_ascending(sorted)
  require 1 <= rank <= sorted.size
  require rank * 100_000_000 >= sorted.size * percent.units
  require rank == 1 or (rank - 1) * 100_000_000 < sorted.size * percent.units

  claim histogram.percentile(percent) is some(bucket)
    and bucket.low <= sorted[rank - 1] <= bucket.high

  found = sorted[rank - 1]
  precision = histogram.precision
  prove every index in 0..histogram.counts.size {
    if histogram.is_percentile(index, percent) { bounds_of(index, precision).contains(found) }
  } by {
    bounds = bounds_of(index, precision)
    running_count(histogram, latencies, index)
    counts_bound_a_sorted_item(sorted, rank - 1, bounds)
  }
}

spec fn is_ascending(latencies: [u64]) -> Bool {
  every i in 0..latencies.size {
    every j in i..latencies.size { latencies[i] <= latencies[j] }
  }
}

// The running count, before and after a bucket, is of the latencies below it and up to its end.
proof fn running_count(histogram: Histogram, latencies: [u64], index: Size) {
  require histogram.holds(latencies), index < histogram.counts.size
  decreases index

  spec bounds = bounds_of(index, histogram.precision)

  claim histogram.counts[..index].sum() == latencies.count(latency => latency < bounds.low)
  claim histogram.counts[..index + 1].sum() == latencies.count(latency => latency <= bounds.high)

  if index > 0 {
    running_count(histogram, latencies, index - 1)
    buckets.buckets_adjoin(index - 1, histogram.precision)
  }
}

proof fn counts_bound_a_sorted_item(sorted: [u64], at: Int, bounds: Bounds) {
  require is_ascending(sorted), 0 <= at < sorted.size

  claim if sorted.count(latency => latency < bounds.low) <= at { bounds.low <= sorted[at] }
  claim if sorted.count(latency => latency <= bounds.high) > at { sorted[at] <= bounds.high }
}
