// What a user reads from a histogram, in terms of the latencies that were added to it.

part of histogram

// Each latency is in a listed bucket, and each of those counts the latencies between its edges.
pub proof fn buckets_count_their_latencies(histogram: Histogram, latencies: [u64]) {
  require histogram.holds(latencies)

  claim every bucket in histogram.buckets() {
    bucket.count == latencies.count(latency => bucket.low <= latency <= bucket.high)
  }

  claim every latency in latencies {
    any bucket in histogram.buckets() { bucket.low <= latency <= bucket.high }
  } by {
    index = index_of(latency, histogram.precision)
    prove histogram.count_at(index) > 0
    prove histogram.buckets().has(histogram.bucket_at(index))
  }
}

// The latency that sorting finds at a percentile. It's none if there are no latencies, or more than
// a list that can be sorted holds.
pub spec fn sorted_percentile(latencies: [u64], percent: Percent) -> u64? {
  if not 1 <= latencies.size <= 1 << 48 { return none }
  latencies.sorted()[nearest_rank(latencies.size, percent) - 1]
}

// `rank_of` is checked against this, so the two stay apart.
spec fn nearest_rank(count: Int, percent: Percent) -> Int {
  // It's the first rank, counting from 1, that reaches this percent of them all.
  claim if count >= 1 {
    1 <= result <= count
      and result * 100_000_000 >= count * percent.units
      and (result == 1 or (result - 1) * 100_000_000 < count * percent.units)
  }

  max((count * percent.units + 99_999_999) / 100_000_000, 1)
}

// A percentile's bucket holds the latency that sorting finds.
pub proof fn percentile_is_found_by_sorting(
  histogram: Histogram,
  latencies: [u64],
  sorted: [u64],
  percent: Percent,
) {
  spec rank = nearest_rank(sorted.size, percent)

  require histogram.holds(latencies), is_permutation(sorted, latencies), is_ascending(sorted)
  require sorted.size >= 1

  claim histogram.percentile(percent) is some(bucket)
    and bucket.low <= sorted[rank - 1] <= bucket.high

  used = histogram.buckets()
  buckets_count_their_latencies(histogram, latencies)
  prove every at in 0..used.size {
    if is_percentile(used, at, percent) { used[at].low <= sorted[rank - 1] <= used[at].high }
  } by {
    running_count(used, latencies, at)
    counts_bound_a_sorted_item(sorted, rank - 1, Bounds { low: used[at].low, high: used[at].high })
  }
}

// Running counts never fall, so only one bucket is the first to reach a percent.
proof fn only_one_percentile(used: [Bucket], at: Int, percent: Percent) {
  require 0 <= at < used.size and is_percentile(used, at, percent)
  require every bucket in used { bucket.count > 0 }

  claim every other in 0..used.size {
    if is_percentile(used, other, percent) { other == at }
  }
}

spec fn is_ascending(latencies: [u64]) -> Bool {
  every i in 0..latencies.size {
    every j in i..latencies.size { latencies[i] <= latencies[j] }
  }
}

// The running count, before and after a bucket, is of the latencies below it and up to its end.
proof fn running_count(used: [Bucket], latencies: [u64], at: Int) {
  require 0 <= at < used.size
  require every i in 0..used.size {
    used[i].low <= used[i].high and every j in i + 1..used.size { used[i].high < used[j].low }
  }

  require every bucket in used {
    bucket.count == latencies.count(latency => bucket.low <= latency <= bucket.high)
  }

  require every latency in latencies {
    any bucket in used { bucket.low <= latency <= bucket.high }
  }

  decreases at

  claim used[..at].sum(bucket => bucket.count) == latencies.count(latency => latency < used[at].low)
  claim used[..at + 1].sum(bucket => bucket.count)
    == latencies.count(latency => latency <= used[at].high)

  if at > 0 { running_count(used, latencies, at - 1) }
}

proof fn counts_bound_a_sorted_item(sorted: [u64], at: Int, bounds: Bounds) {
  require is_ascending(sorted), 0 <= at < sorted.size

  claim if sorted.count(latency => latency < bounds.low) <= at { bounds.low <= sorted[at] }
  claim if sorted.count(latency => latency <= bounds.high) > at { sorted[at] <= bounds.high }
}

// Coarsening a histogram gives the counts that binning its latencies at that precision would.
pub proof fn coarser_counts_are_exact(
  histogram: Histogram,
  latencies: [u64],
  coarser: Precision,
  index: Size,
) {
  require histogram.holds(latencies), coarser <= histogram.precision, index < bucket_count(coarser)

  claim histogram.coarser_count(coarser, index)
    == count_inside(latencies, bounds_of(index, coarser))

  precision = histogram.precision
  entries = histogram.counts.entry_list()

  // Each bucket counts the latencies whose index is its own.
  prove every own in 0..bucket_count(precision) {
    histogram.count_at(own) == latencies.count(latency => index_of(latency, precision) == own)
  } by {
    // A latency is between a bucket's edges just when it has that bucket's index.
    inside_is_by_index(latencies, own, precision)
  }

  entries_count_their_latencies(entries, latencies, precision, coarser, index)
  prove every latency in latencies { histogram.count_at(index_of(latency, precision)) > 0 }
  prove every latency in latencies {
    any entry in entries { entry.key == index_of(latency, precision) }
  }

  inside_is_by_index(latencies, index, coarser)
}

proof fn inside_is_by_index(latencies: [u64], index: Size, precision: Precision) {
  require index < bucket_count(precision)

  claim count_inside(latencies, bounds_of(index, precision))
    == latencies.count(latency => index_of(latency, precision) == index)

  prove every latency in latencies {
    bounds_of(index, precision).contains(latency) == (index_of(latency, precision) == index)
  } by {
    buckets.only_one_bucket(latency, index, precision)
  }
}

// Some of a histogram's buckets give a coarser one just those of their latencies that belong in it.
proof fn entries_count_their_latencies(
  entries: [MapEntry<Size, Size>],
  latencies: [u64],
  precision: Precision,
  coarser: Precision,
  index: Size,
) {
  require coarser <= precision
  require every at, entry in entries {
    entry.key < bucket_count(precision)
      and entry.value == latencies.count(latency => index_of(latency, precision) == entry.key)
      and every earlier in entries[..at] { earlier.key != entry.key }
  }

  decreases entries.size

  claim coarser_sum(entries, precision, coarser, index) == latencies.count(
    latency => index_of(latency, coarser) == index
      and any entry in entries { entry.key == index_of(latency, precision) }
  )

  if entries.size > 0 {
    entries_count_their_latencies(entries[..entries.size - 1], latencies, precision, coarser, index)
    prove every latency in latencies {
      coarser_index(index_of(latency, precision), precision, coarser) == index_of(latency, coarser)
    } by {
      buckets.buckets_nest(latency, precision, coarser)
    }
  }
}
