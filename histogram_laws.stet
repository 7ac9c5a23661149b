// What a user reads from a histogram, in terms of the latencies that were added to it.

part of histogram

// Each latency is in a listed bucket, and each of those counts the latencies between its edges.
pub proof fn buckets_count_their_latencies(histogram: Histogram, latencies: [u64]) {
  require histogram.holds(latencies)

  claim every bucket in histogram.buckets() {
    bucket.count == latencies.count(latency => bucket.low <= latency <= bucket.high)
  }

  claim every latency in latencies {
    any bucket in histogram.buckets() { bucket.low <= latency <= bucket.high }
  } by {
    index = index_of(latency, histogram.precision)
    prove histogram.count_at(index) > 0
    prove histogram.buckets().has(histogram.bucket_at(index))
  }
}
