// Says what should become of each record in a trace. Only claims use this, and it has no chunks,
// buffers or running counts, so that it can be read against README.md.

import ./framing { Framing, read_header }
import ./problems { Problem, ProblemKind }
import ./shapes { Shape, decode_record }

// A record's latency is counted in its group, or else it's reported as unreadable.
pub spec type Fate<G: Key + Owned + Copy> = counted(G, u64) | unreadable(Problem)

pub spec fn has_header(trace: [u8]) -> Bool { trace.size >= 8 and read_header(trace[..8]) succeeds }

// One fate for each of a trace's records, in order, including a last one that's cut off.
pub spec fn fates_of<R: Shape, G: Key + Owned + Copy>(
  trace: [u8],
  group_of: fn(R) -> G,
  latency_of: fn(R) -> u64?,
) -> [Fate<G>] {
  if trace.size < 8 { return [] }
  framing = read_header(trace[..8]) catch _ { return [] }
  whole_records(framing, trace[8..], group_of, latency_of)
    + cut_record<G>(leftover(framing, trace[8..]))
}

// The fates of the records that these bytes hold all of.
pub spec fn whole_records<R: Shape, G: Key + Owned + Copy>(
  framing: Framing,
  body: [u8],
  group_of: fn(R) -> G,
  latency_of: fn(R) -> u64?,
) -> [Fate<G>] {
  decreases body.size

  if not framing.has_record(body) { return [] }
  end = framing.stored_size(body)
  [fate_of_bytes(body[framing.prefix_size()..end], group_of, latency_of)]
    + whole_records(framing, body[end..], group_of, latency_of)
}

// The bytes after the last whole record.
pub spec fn leftover(framing: Framing, body: [u8]) -> [u8] {
  decreases body.size

  claim not framing.has_record(result)

  if framing.has_record(body) { leftover(framing, body[framing.stored_size(body)..]) } else { body }
}

pub spec fn cut_record<G: Key + Owned + Copy>(bytes: [u8]) -> [Fate<G>] {
  if bytes.size == 0 { [] } else { [:unreadable(:cut_off)] }
}

pub spec fn fate_of_bytes<R: Shape, G: Key + Owned + Copy>(
  bytes: [u8],
  group_of: fn(R) -> G,
  latency_of: fn(R) -> u64?,
) -> Fate<G> {
  record = decode_record<R>(bytes) catch problem { return :unreadable(problem) }
  fate_of(record, group_of, latency_of)
}

pub spec fn fate_of<R: Shape, G: Key + Owned + Copy>(
  record: R,
  group_of: fn(R) -> G,
  latency_of: fn(R) -> u64?,
) -> Fate<G> {
  latency = latency_of(record) else return :unreadable(:no_latency)
  :counted(group_of(record), latency)
}

// The latencies of a group's records.
pub spec fn latencies_in<G: Key + Owned + Copy>(fates: [Fate<G>], group: G) -> [u64] {
  decreases fates.size

  last = fates.last() else return []
  earlier = latencies_in(fates[..fates.size - 1], group)
  if last is :counted(its_group, latency) and its_group == group {
    earlier + [latency]
  } else {
    earlier
  }
}

// The index and the problem of each unreadable record.
pub spec fn problems_in<G: Key + Owned + Copy>(fates: [Fate<G>]) -> [(Int, Problem)] {
  decreases fates.size

  claim every at in 0..result.size { result[at].0 < fates.size }
  claim every at in 1..result.size { result[at - 1].0 < result[at].0 }

  last = fates.last() else return []
  earlier = problems_in(fates[..fates.size - 1])
  if last is :unreadable(problem) { earlier + [(fates.size - 1, problem)] } else { earlier }
}

// More bytes leave the records so far as they were, and carry on from what was left over.
pub proof fn records_carry_on<R: Shape, G: Key + Owned + Copy>(
  framing: Framing,
  body: [u8],
  more: [u8],
  group_of: fn(R) -> G,
  latency_of: fn(R) -> u64?,
) {
  decreases body.size

  spec rest = leftover(framing, body) + more

  claim leftover(framing, body + more) == leftover(framing, rest)
  claim identical(
    whole_records(framing, body + more, group_of, latency_of),
    whole_records(framing, body, group_of, latency_of)
      + whole_records(framing, rest, group_of, latency_of),
  )

  if framing.has_record(body) {
    end = framing.stored_size(body)
    prove framing.has_record(body + more) and framing.stored_size(body + more) == end
    records_carry_on(framing, body[end..], more, group_of, latency_of)
  }
}

pub proof fn latencies_of_joined<G: Key + Owned + Copy>(
  first: [Fate<G>],
  second: [Fate<G>],
  group: G,
) {
  decreases second.size

  claim latencies_in(first + second, group)
    == latencies_in(first, group) + latencies_in(second, group)

  if second.size > 0 {
    rest = second[..second.size - 1]
    latencies_of_joined(first, rest, group)
  }
}

pub proof fn problems_of_joined<G: Key + Owned + Copy>(first: [Fate<G>], second: [Fate<G>]) {
  decreases second.size

  claim problems_in(first + second).size == problems_in(first).size + problems_in(second).size
  claim every kind: ProblemKind {
    problems_in(first + second).count(found => found.1.kind() == kind)
      == problems_in(first).count(found => found.1.kind() == kind)
        + problems_in(second).count(found => found.1.kind() == kind)
  }

  if second.size > 0 {
    rest = second[..second.size - 1]
    problems_of_joined(first, rest)
  }
}
