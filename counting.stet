// Moves records from a decoder into a report.

import ./decoder { Decoder }
import ./framing { Framing }
import ./reports { Report, count_entry }
import ./shapes { Shape, decode_record }

// Counts every record that the decoder has ready.
pub fn count_ready<R: Shape, G: Key + Owned + Copy>(
  edit reader: Decoder<R>,
  edit report: Report<G>,
  group_of: readonly fn(R) -> G,
  latency_of: readonly fn(R) -> u64?,
) {
  claim is_progress(old reader, old report, reader, report, group_of, latency_of)
  claim if reader.framing is some(known) { not known.has_record(reader.unread()) }

  loop {
    invariant is_progress(old reader, old report, reader, report, group_of, latency_of)
    decreases reader.unread().size

    entry = reader.next() else return
    count_entry(edit report, entry, group_of, latency_of)
  }
}

// Whatever bytes come later, a group's records so far plus those still ahead stay the same.
spec fn is_progress<R: Shape, G: Key + Owned + Copy>(
  old_reader: Decoder<R>,
  old_report: Report<G>,
  reader: Decoder<R>,
  report: Report<G>,
  group_of: fn(R) -> G,
  latency_of: fn(R) -> u64?,
) -> Bool {
  if reader.framing != old_reader.framing or reader.is_ended != old_reader.is_ended { return false }
  known = reader.framing
    else return identical(report, old_report) and reader.unread() == old_reader.unread()

  every group: G {
    every later: [u8] {
      if later.size == 0 or not reader.is_ended {
        report.count_in(group)
            + records_in(group, known, reader.unread() + later, group_of, latency_of)
          == old_report.count_in(group)
            + records_in(group, known, old_reader.unread() + later, group_of, latency_of)
      }
    }
  }
}

// How many of the records after a trace's header belong in a group.
pub spec fn records_in<R: Shape, G: Key + Owned + Copy>(
  group: G,
  framing: Framing,
  body: [u8],
  group_of: fn(R) -> G,
  latency_of: fn(R) -> u64?,
) -> Int {
  decreases body.size

  if not framing.has_record(body) { return 0 }
  end = framing.stored_size(body)
  belongs = decode_record<R>(body[framing.prefix_size()..end]) returns record
    and latency_of(record) is not none
    and group_of(record) == group
  Int(belongs) + records_in(group, framing, body[end..], group_of, latency_of)
}
