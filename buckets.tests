// Lists the buckets by walking up from 0, and doubling the width after each run of them.
fn plain_buckets(precision: Precision) -> List<Bounds> {
  per_run = Int(2).pow(precision)
  var buckets = List<Bounds>(), low: i128 = 0, width: i128 = 1
  while low <= u64.max_value() {
    buckets.push(Bounds { low: u64(low), high: u64(low + width - 1) })
    low += width
    if low == 2 * per_run * width { width *= 2 }
  }

  buckets
}

test "at precision 2, buckets widen from 8 on" {
  lows = List.filled_by(17, index => bounds_of(index, 2).low)
  expect lows == [0, 1, 2, 3, 4, 5, 6, 7, 8, 10, 12, 14, 16, 20, 24, 28, 32]
}

test "every bucket has the edges that a plain walk finds, and both edges land in it" {
  precision = each(0, 1, 2, 7)
  buckets = plain_buckets(precision)
  expect buckets.size == bucket_count(precision)
  for index, bounds in buckets {
    expect bounds_of(index, precision) == bounds
    expect index_of(bounds.low, precision) == index and index_of(bounds.high, precision) == index
  }
}

test "the largest latency is in the last bucket" (precision: Precision) {
  last = bucket_count(precision) - 1
  expect index_of(u64.max_value(), precision) == last
  expect bounds_of(last, precision).high == u64.max_value()
}
