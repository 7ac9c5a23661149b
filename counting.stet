// Moves a trace's records through a decoder and into a report.

import ./decoder { Decoder }
import ./fates { Fate, cut_record, fates_of, has_header, leftover, records_carry_on, whole_records }
import ./framing { read_header }
import ./problems { BadHeader }
import ./reports { Report, RunLimit, count_entry, fate_of_entry }
import ./shapes { Shape }

// Counts the records that the trace's next bytes complete. seen is the trace so far, which only
// proofs keep.
pub fn count_chunk<R: Shape, G: Key + Owned + Copy>(
  edit reader: Decoder<R>,
  edit report: Report<G>,
  seen: ProofOnly<List<u8>>,
  chunk: [u8],
  group_of: readonly fn(R) -> G,
  latency_of: readonly fn(R) -> u64?,
  max_runs: RunLimit,
) fails BadHeader {
  require not reader.is_ended

  spec was_caught_up = is_caught_up(old reader, old report, seen, group_of, latency_of, max_runs)

  claim not reader.is_ended and report.precision == old report.precision
  claim if was_caught_up {
    fails == ((seen + chunk).size >= 8 and not has_header(seen + chunk))
  }

  claim if was_caught_up and succeeds {
    is_caught_up(reader, report, seen + chunk, group_of, latency_of, max_runs)
  }

  reader.push(chunk)
  count_ready(edit reader, edit report, group_of, latency_of, max_runs)

  // The decoder had the bytes that were left over, so its records carry on from the earlier ones.
  proof if seen.size >= 8 and reader.framing is some(known) {
    records_carry_on(known, seen[8..], chunk, group_of, latency_of)
  }
}

// Ends the trace, and counts its last record if that's cut off.
pub fn count_end<R: Shape, G: Key + Owned + Copy>(
  edit reader: Decoder<R>,
  edit report: Report<G>,
  seen: ProofOnly<List<u8>>,
  group_of: readonly fn(R) -> G,
  latency_of: readonly fn(R) -> u64?,
  max_runs: RunLimit,
) fails BadHeader {
  claim report.precision == old report.precision
  claim if is_caught_up(old reader, old report, seen, group_of, latency_of, max_runs) {
    succeeds == has_header(seen)
      and (fails or report.describes(fates_of(seen, group_of, latency_of), max_runs))
  }

  reader.end()
  count_ready(edit reader, edit report, group_of, latency_of, max_runs)
}

// Counts every record that the decoder has ready.
fn count_ready<R: Shape, G: Key + Owned + Copy>(
  edit reader: Decoder<R>,
  edit report: Report<G>,
  group_of: readonly fn(R) -> G,
  latency_of: readonly fn(R) -> u64?,
  max_runs: RunLimit,
) {
  claim if old reader.entry_count == old report.record_count {
    report.extends(old report, ready(old reader, group_of, latency_of), max_runs)
  }

  claim is_in_step(old reader, old report, reader, report)
  claim if not reader.is_ended { reader.unread() == unready(old reader) }

  loop {
    spec done = reader.entry_count - old reader.entry_count

    // The records that are done are the first of those that were ready, and the rest still are.
    invariant 0 <= done <= ready(old reader, group_of, latency_of).size
    invariant identical(
      ready(old reader, group_of, latency_of)[done..],
      ready(reader, group_of, latency_of),
    )
    invariant if old reader.entry_count == old report.record_count {
      report.extends(old report, ready(old reader, group_of, latency_of)[..done], max_runs)
    }

    invariant reader.is_ended or unready(reader) == unready(old reader)
    decreases reader.unread().size

    spec before = reader
    entry = reader.next() else return
    count_entry(edit report, entry, group_of, latency_of, max_runs)

    // The record that was counted is the first of those that were ready.
    proof {
      fate = fate_of_entry(entry, group_of, latency_of)
      prove identical(
        ready(before, group_of, latency_of),
        [fate] + ready(reader, group_of, latency_of),
      )
    }
  }
}

// The report has gained as many records as the decoder has given, and neither's settings changed.
spec fn is_in_step<R: Shape, G: Key + Owned + Copy>(
  old_reader: Decoder<R>,
  old_report: Report<G>,
  reader: Decoder<R>,
  report: Report<G>,
) -> Bool {
  report.record_count - old_report.record_count == reader.entry_count - old_reader.entry_count
    and report.precision == old_report.precision
    and reader.framing == old_reader.framing
    and reader.is_ended == old_reader.is_ended
}

// The report has every whole record of the trace so far, and the decoder has the bytes after them.
pub spec fn is_caught_up<R: Shape, G: Key + Owned + Copy>(
  reader: Decoder<R>,
  report: Report<G>,
  seen: [u8],
  group_of: fn(R) -> G,
  latency_of: fn(R) -> u64?,
  max_runs: RunLimit,
) -> Bool {
  if reader.is_ended or reader.entry_count != report.record_count { return false }
  known = reader.framing
    else return seen.size < 8 and reader.unread() == seen and report.describes([], max_runs)

  seen.size >= 8
    and read_header(seen[..8]) returns found
    and found == known
    and reader.unread() == leftover(known, seen[8..])
    and report.describes(whole_records(known, seen[8..], group_of, latency_of), max_runs)
}

// The fates of the records that a decoder can give without more bytes.
spec fn ready<R: Shape, G: Key + Owned + Copy>(
  reader: Decoder<R>,
  group_of: fn(R) -> G,
  latency_of: fn(R) -> u64?,
) -> [Fate<G>] {
  known = reader.framing else return []
  whole = whole_records(known, reader.unread(), group_of, latency_of)
  if reader.is_ended { whole + cut_record<G>(leftover(known, reader.unread())) } else { whole }
}

// The bytes that have to wait for more.
spec fn unready<R: Shape>(reader: Decoder<R>) -> [u8] {
  if reader.framing is some(known) { leftover(known, reader.unread()) } else { reader.unread() }
}
