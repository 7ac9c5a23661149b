// Divides all latencies, from 0 to 2^64 - 1 ticks, into log-linear buckets.
//
// With a precision of p, each latency below 2^(p + 1) has a bucket to itself. From there on, each
// range from one power of two to the next is cut into 2^p buckets of equal width.

// How many bits after a latency's highest one decide its bucket. Each one halves the buckets'
// width.
pub type Precision = Int where 0 <= it <= 16

// Both edges are inside the bucket, since the last one ends at the largest u64.
pub data Bounds { low: u64, high: u64 }

pub fn Bounds.contains(self, latency: u64) -> Bool {
  claim result == (@low <= latency and latency <= @high)

  @low <= latency <= @high
}

pub fn bucket_count(precision: Precision) -> Size { (65 - precision) << precision }

// Returns the position of a latency's bucket, counting from the lowest.
pub fn index_of(latency: u64, precision: Precision) -> Size {
  claim result < bucket_count(precision)
  claim bounds_of(result, precision).contains(latency)

  dropped_bits = (latency >> (precision + 1)).bit_width()
  kept = Int(latency >> dropped_bits)
  prove kept < 2 << precision and (dropped_bits == 0 or kept >= 1 << precision)
  prove kept << dropped_bits <= latency < (kept << dropped_bits) + (1 << dropped_bits)
  (dropped_bits << precision) + kept
}

pub fn bounds_of(index: Size, precision: Precision) -> Bounds {
  require index < bucket_count(precision)

  // A bucket is never wider than 1/2^precision of the latencies in it.
  claim result.low <= result.high and result.high - result.low <= result.low >> precision

  dropped_bits = max((index >> precision) - 1, 0)
  low = u64(index - (dropped_bits << precision)) << dropped_bits
  Bounds { low, high: low + ((u64(1) << dropped_bits) - 1) }
}

// No bucket contains a latency except the one that it's counted in.
pub proof fn only_one_bucket(latency: u64, index: Size, precision: Precision) {
  require index < bucket_count(precision)

  claim bounds_of(index, precision).contains(latency) == (index == index_of(latency, precision))

  home = index_of(latency, precision)
  if index < home { buckets_rise(index, home, precision) }
  if home < index { buckets_rise(home, index, precision) }
}

// Each latency below 2^(precision + 1) has a bucket to itself.
pub proof fn small_latencies_are_exact(latency: u64, precision: Precision) {
  require latency < 2 << precision

  claim bounds_of(index_of(latency, precision), precision) == Bounds { low: latency, high: latency }
}

// From there on, the latencies from 2^power to its double are cut into 2^precision equal buckets.
pub proof fn doublings_are_cut_evenly(latency: u64, power: Int, precision: Precision) {
  require precision < power < 64, 1 << power <= latency < 2 << power

  spec bounds = bounds_of(index_of(latency, precision), precision)
  spec width_bits = power - precision

  claim bounds.low == (latency >> width_bits) << width_bits
  claim bounds.high + 1 == bounds.low + (1 << width_bits)

  index = index_of(latency, precision)
  kept = latency >> width_bits
  prove (latency >> (precision + 1)).bit_width() == width_bits by bits
  prove 1 << precision <= kept < 2 << precision by bits
  prove index >> precision == width_bits + 1
}

// Each bucket starts just after the one before it ends.
pub proof fn buckets_adjoin(index: Size, precision: Precision) {
  require index + 1 < bucket_count(precision)

  claim bounds_of(index + 1, precision).low == bounds_of(index, precision).high + 1
}

pub proof fn buckets_rise(lower: Size, upper: Size, precision: Precision) {
  require lower < upper < bucket_count(precision)
  decreases upper

  claim bounds_of(lower, precision).high < bounds_of(upper, precision).low

  buckets_adjoin(upper - 1, precision)
  if lower < upper - 1 { buckets_rise(lower, upper - 1, precision) }
}

// Returns the position of the coarser bucket that contains this one.
pub fn coarser_index(index: Size, precision: Precision, coarser: Precision) -> Size {
  require index < bucket_count(precision)

  claim result < bucket_count(coarser)

  index_of(bounds_of(index, precision).low, coarser)
}

// A latency's bucket never straddles two coarser ones.
pub proof fn buckets_nest(latency: u64, precision: Precision, coarser: Precision) {
  require coarser <= precision

  claim coarser_index(index_of(latency, precision), precision, coarser)
    == index_of(latency, coarser)

  if latency < 2 << precision {
    small_latencies_are_exact(latency, precision)
  } else {
    power = latency.bit_width() - 1
    doublings_are_cut_evenly(latency, power, precision)
    doublings_are_cut_evenly(latency, power, coarser)
    prove (latency >> (power - coarser)) << (power - coarser)
      <= (latency >> (power - precision)) << (power - precision) by bits
    only_one_bucket(
      bounds_of(index_of(latency, precision), precision).low,
      index_of(latency, coarser),
      coarser,
    )
  }
}
