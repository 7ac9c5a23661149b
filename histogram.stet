// Counts latencies by bucket, and finds their percentiles.

part histogram_laws

import ./buckets { Bounds, Precision, bounds_of, bucket_count, coarser_index, index_of }

// No bucket is wider than 1/128 of the latencies in it.
pub const default_precision: Precision = 7

// This is a decimal and not a float, so that 99.9% of 1,000 latencies is exactly 999 of them.
pub type Percent = Decimal(6) where 0 <= it <= 100

pub const units_in_whole = 100_000_000

// How many latencies were from low to high ticks, including both.
pub data Bucket { low: u64, high: u64, count: Size }

pub type Histogram {
  pub readonly precision: Precision,
  pub readonly total: Size,
  // The count of each bucket that's in use, by its index.
  counts: Map<Size, Size>,
}
  claim every index, count in @counts { index < bucket_count(@precision) and count > 0 }
  claim @total == @counts.values().sum()

  // However many groups a trace has, their memory grows no faster than its records.
  claim @counts.size <= @total

Histogram is Equal

pub fn Histogram.new(precision: Precision = default_precision) -> Histogram {
  claim result.total == 0 and result.precision == precision
  claim result.holds([])

  Histogram { precision, total: 0, counts: Map() }
}

pub fn Histogram.add(edit self, latency: u64) {
  claim @total == old @total + 1 and @precision == old @precision

  // A bucket gains one if its bounds contain the latency, and otherwise stays as it was.
  claim every other in 0..bucket_count(@precision) {
    @count_at(other)
      == (old self).count_at(other) + Int(bounds_of(other, @precision).contains(latency))
  } by {
    buckets.only_one_bucket(latency, other, @precision)
  }

  claim every earlier: [u64] {
    if (old self).holds(earlier) { @holds(earlier + [latency]) }
  }

  @counts.get_or_insert(index_of(latency, @precision), 0) += 1
  @total += 1
}

// Adds all the latencies of another histogram, which may be finer.
internal fn Histogram.add_all(edit self, other: Histogram) {
  require @precision <= other.precision and @total + other.total <= Size.largest()

  claim @total == old @total + other.total and @precision == old @precision
  claim every index: Size {
    @count_at(index) == (old self).count_at(index) + other.coarser_count(@precision, index)
  }

  entries = other.counts.entry_list()
  for at, entry in entries {
    invariant @counts.values().sum() == @total + entries[..at].sum(done => done.value)
    invariant @counts.size <= @counts.values().sum()
    invariant every index, count in @counts { index < bucket_count(@precision) and count > 0 }
    invariant every index: Size {
      (@counts.get(index) else 0)
        == (old self).count_at(index)
          + coarser_sum(entries[..at], other.precision, @precision, index)
    }

    @counts.get_or_insert(coarser_index(entry.key, other.precision, @precision), 0) += entry.value
  }

  @total += other.total
}

// Returns the buckets that aren't empty, lowest first.
pub fn Histogram.buckets(self) -> List<Bucket> {
  claim result.sum(bucket => bucket.count) == @total
  claim every bucket in result { bucket.count > 0 and @has_bucket(bucket) }
  claim every i in 1..result.size { result[i - 1].high < result[i].low }

  // None that's in use is left out.
  claim every index, _ in @counts { result.has(@bucket_at(index)) }

  indexes = @counts.keys().sorted()
  proof {
    // Sorting loses no count.
    prove @counts.keys().map(index => @count_at(index)) == @counts.values()
    prove @counts.keys().sum(index => @count_at(index)) == @total
    permutation_sum(indexes, @counts.keys(), index => @count_at(index))
    prove every index in indexes { @counts.has(index) }

    // A bucket's low edge leads back to its index.
    prove every index in indexes {
      index_of(bounds_of(index, @precision).low, @precision) == index
    } by {
      buckets.only_one_bucket(bounds_of(index, @precision).low, index, @precision)
    }

    // The indexes rise, so their buckets do.
    prove every i in 1..indexes.size { indexes[i - 1] < indexes[i] }
    prove every i in 1..indexes.size {
      bounds_of(indexes[i - 1], @precision).high < bounds_of(indexes[i], @precision).low
    } by {
      buckets.buckets_rise(indexes[i - 1], indexes[i], @precision)
    }
  }

  used = indexes.map(index => @bucket_at(index))

  // An importer has no saved proofs, and without this step has a long search for the sum.
  prove used.map(bucket => bucket.count) == indexes.map(index => @count_at(index))
  used
}

// Returns the bucket of the smallest latency that at least this percent of them don't exceed, which
// is the nearest-rank method. It returns none if the histogram is empty.
pub fn Histogram.percentile(self, percent: Percent) -> Bucket? {
  claim (result is none) == (@total == 0)
  claim if result is some(bucket) { bucket.low <= bucket.high }
  claim if result is some(bucket) {
    any at in 0..@buckets().size {
      bucket == @buckets()[at] and is_percentile(@buckets(), at, percent)
    }
  }

  rank = @rank_of(percent)
  used = @buckets()
  var seen = 0
  for at, bucket in used {
    invariant seen == used[..at].sum(earlier => earlier.count) and seen < rank

    seen += bucket.count
    if seen >= rank { return bucket }
  }

  none
}

// Returns the bucket of each percentile, in the order given, or none if the histogram is empty.
// This sorts the buckets once, where each call of `percentile` sorts them again.
pub fn Histogram.percentiles(self, percents: [Percent]) -> List<Bucket>? {
  claim (result is none) == (@total == 0)
  claim if result is some(found) {
    found.size == percents.size
      and every at, bucket in found { @percentile(percents[at]) == bucket }
  }

  if @total == 0 { return none }
  if percents.is_empty() { return List<Bucket>() }
  used = @buckets()

  // How many latencies are in each bucket and those before it.
  var running = List<Size>(), seen: Size = 0
  for bucket in used {
    seen += bucket.count
    running.push(seen)
  }

  prove are_running_counts(running, used)
  percents.map(percent => used[@search(running, percent)])
}

// Finds the position of a percentile's bucket by halving the buckets' running counts.
fn Histogram.search(self, running: [Size], percent: Percent) -> Size {
  spec used = @buckets()

  claim if @total > 0 and are_running_counts(running, used) {
    result < used.size and @percentile(percent) == used[result]
  }

  rank = @rank_of(percent)
  at = running.partition_point(count => count < rank)
  proof if @total > 0 and are_running_counts(running, used) {
    prove used.size > 0 and running[used.size - 1] == @total
    prove at < used.size
    prove used[..at].sum(bucket => bucket.count)
      < rank
      <= used[..at + 1].sum(bucket => bucket.count)

    // The bucket that `percentile` gives meets this rule too, and no other does.
    prove is_percentile(used, at, percent)
    only_one_percentile(used, at, percent)
  }

  at
}

// Returns the position of a percentile's latency among them all in order, counting from 1.
fn Histogram.rank_of(self, percent: Percent) -> Int {
  max(@total.mul_div(percent.units, units_in_whole, :ceiling) else never, 1)
}

fn Histogram.bucket_at(self, index: Size) -> Bucket {
  require @counts.has(index)

  claim result.count == @count_at(index)
  claim Bounds { low: result.low, high: result.high } == bounds_of(index, @precision)

  bounds = bounds_of(index, @precision)
  Bucket { low: bounds.low, high: bounds.high, count: @counts[index] }
}

pub spec fn Histogram.count_at(self, index: Int) -> Int { @counts.get(index) else 0 }

// The count of all its buckets that lie in one bucket of a coarser precision.
pub spec fn Histogram.coarser_count(self, coarser: Precision, index: Int) -> Int {
  coarser_sum(@counts.entry_list(), @precision, coarser, index)
}

spec fn coarser_sum(
  entries: [MapEntry<Size, Size>],
  precision: Precision,
  coarser: Precision,
  index: Int,
) -> Int {
  entries.sum(
    entry => if entry.key < bucket_count(precision)
        and coarser_index(entry.key, precision, coarser) == index {
      entry.value
    } else {
      0
    }
  )
}

// It's the histogram of these latencies: each bucket counts those that are between its edges.
pub spec fn Histogram.holds(self, latencies: [u64]) -> Bool {
  @total == latencies.size and every index in 0..bucket_count(@precision) {
    @count_at(index) == count_inside(latencies, bounds_of(index, @precision))
  }
}

pub spec fn count_inside(latencies: [u64], bounds: Bounds) -> Int {
  latencies.count(latency => bounds.low <= latency <= bounds.high)
}

// These are the edges and the count of one of its buckets.
spec fn Histogram.has_bucket(self, bucket: Bucket) -> Bool {
  index = index_of(bucket.low, @precision)
  Bounds { low: bucket.low, high: bucket.high } == bounds_of(index, @precision)
    and bucket.count == @count_at(index)
}

spec fn are_running_counts(running: [Size], used: [Bucket]) -> Bool {
  running.size == used.size
    and every at, count in running { count == used[..at + 1].sum(bucket => bucket.count) }
}

// The bucket at this position is the first to bring the running count up to the percent.
spec fn is_percentile(used: [Bucket], at: Int, percent: Percent) -> Bool {
  require 0 <= at < used.size

  below = used[..at].sum(bucket => bucket.count)
  wanted = used.sum(bucket => bucket.count) * percent.units
  (below + used[at].count) * 100_000_000 >= wanted and (below == 0 or below * 100_000_000 < wanted)
}
