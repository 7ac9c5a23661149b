// Judges how a latency has changed, when each side's is known only as a bucket.

import ./histogram { Bucket, Percent, units_in_whole }

pub type Verdict =
  | slower
  | faster
  | same
  // The verdict depends on where in their buckets the latencies are.
  | unsure

// Returns the verdict that every pair of latencies from the two buckets gives, if they all agree.
pub fn judge_buckets(baseline: Bucket, candidate: Bucket, tolerance: Percent) -> Verdict {
  claim every before: u64 {
    every after: u64 {
      if baseline.low <= before <= baseline.high and candidate.low <= after <= candidate.high {
        result == :unsure or result == exact_verdict(before, after, tolerance)
      }
    }
  }

  // It's unsure only if two pairs disagree.
  claim (result == :unsure)
    == (exact_verdict(baseline.high, candidate.low, tolerance)
      != exact_verdict(baseline.low, candidate.high, tolerance))

  // Every other pair lies between these two.
  at_best = judge(baseline.high, candidate.low, tolerance)
  at_worst = judge(baseline.low, candidate.high, tolerance)
  if at_best == at_worst { at_best } else { :unsure }
}

// Returns whether some pair of latencies from the two buckets is slower.
pub fn could_be_slower(baseline: Bucket, candidate: Bucket, tolerance: Percent) -> Bool {
  claim every before: u64 {
    every after: u64 {
      if baseline.low <= before <= baseline.high and candidate.low <= after <= candidate.high {
        result or exact_verdict(before, after, tolerance) != :slower
      }
    }
  }

  judge(baseline.low, candidate.high, tolerance) == :slower
}

fn judge(baseline: u64, candidate: u64, tolerance: Percent) -> Verdict {
  claim result == exact_verdict(baseline, candidate, tolerance)

  excess = (i128(candidate) - baseline) * units_in_whole
  allowed = i128(baseline) * tolerance.units
  if excess > allowed { :slower } else if excess < -allowed { :faster } else { :same }
}

// The verdict on two latencies that are known exactly. A Percent's unit is a millionth of 1%.
pub spec fn exact_verdict(before: Int, after: Int, tolerance: Percent) -> Verdict {
  if after * 100_000_000 > before * (100_000_000 + tolerance.units) {
    :slower
  } else if after * 100_000_000 < before * (100_000_000 - tolerance.units) {
    :faster
  } else {
    :same
  }
}
