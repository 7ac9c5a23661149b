// Decodes a binary trace of storage commands, and bins their latencies by group.

pub module

// A trace comes from outside, so no index, shift or conversion may fail on one.
must only panic explicitly

import ./buckets
import ./counting { count_ready, records_in }
import ./decoder
import ./framing { read_header }
import ./histogram { default_precision }
import ./problems
import ./reports { new_report }
import ./shapes

pub trait Shape = shapes.Shape

pub type BadHeader = framing.BadHeader
pub type Problem = problems.Problem
pub type Decoder<R: Shape> = decoder.Decoder<R>
pub type Entry<R: Shape> = decoder.Entry<R>
pub type Outcome<R: Shape> = decoder.Outcome<R>

pub type Report<G: Key + Owned + Copy> = reports.Report<G>
pub type Unreadable = reports.Unreadable
pub type Histogram = histogram.Histogram
pub type Bucket = histogram.Bucket
pub type Percent = histogram.Percent
pub type Precision = buckets.Precision

// A decoder copies what it's pushed, so a whole trace goes through it in pieces that fit in a
// cache.
const piece_size = 1 << 16

// Decodes a trace against the shape R, and bins each record's latency in its group's histogram. A
// record that latency_of gives none for is reported as unreadable.
pub fn analyze<R: Shape, G: Key + Owned + Copy>(
  trace: [u8],
  group_of: readonly fn(R) -> G,
  latency_of: readonly fn(R) -> u64?,
  precision: Precision = default_precision,
) -> Report<G> fails BadHeader {
  // Only a bad header stops an analysis, and each group gets just the trace's records that are its.
  claim succeeds == (read_header(trace) succeeds)
  claim if succeeds {
    every group: G {
      result.count_in(group)
        == records_in(group, read_header(trace), trace[8..], group_of, latency_of)
    }
  }

  var reader = Decoder<R>(), report = new_report<G>(precision), pushed = 0
  while pushed < trace.size {
    invariant 0 <= pushed <= trace.size and not reader.is_ended
    invariant if reader.framing is some(known) {
      read_header(trace) returns found and found == known and every group: G {
        report.count_in(group)
            + records_in(group, known, reader.unread() + trace[pushed..], group_of, latency_of)
          == records_in(group, known, trace[8..], group_of, latency_of)
      }
    } else {
      reader.unread() == trace[..pushed]
        and pushed < 8
        and every group: G { report.count_in(group) == 0 }
    }

    piece = trace[pushed..].first_items(piece_size)
    spec ahead = reader.unread() + trace[pushed..]
    spec had_header = reader.framing is not none
    pushed += piece.size
    prove had_header or reader.unread() + piece == trace[..pushed]
    proof if pushed >= 8 { framing.header_stands_alone(trace[..pushed], trace) }
    reader.push(piece)
    prove if had_header { reader.unread() + trace[pushed..] == ahead }
    prove if not had_header and reader.framing is not none {
      reader.unread() + trace[pushed..] == trace[8..]
    }

    count_ready(edit reader, edit report, group_of, latency_of)
  }

  reader.end()
  count_ready(edit reader, edit report, group_of, latency_of)
  report
}

// Does what analyze does, for a trace that needn't fit in memory. It calls next_chunk for more of
// the trace until that returns none.
pub fn analyze_chunks<R: Shape, G: Key + Owned + Copy, E>(
  next_chunk: fn() -> List<u8>? fails E,
  group_of: readonly fn(R) -> G,
  latency_of: readonly fn(R) -> u64?,
  precision: Precision = default_precision,
) -> Report<G> fails BadHeader | E {
  var reader = Decoder<R>(), report = new_report<G>(precision)
  while next_chunk() is some(chunk) {
    reader.push(chunk)
    count_ready(edit reader, edit report, group_of, latency_of)
  }

  reader.end()
  count_ready(edit reader, edit report, group_of, latency_of)
  report
}
