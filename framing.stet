// Reads a trace's header, and finds where each record after it ends. README.md has the layout.

import ./problems { BadHeader }

pub const header_size = 8

const magic = "CTRC"

type RecordSize = u16 where it > 0

// In version 1, the header gives one size for all records. In later ones, each has a length prefix.
pub type Framing = fixed(RecordSize) | prefixed

pub fn read_header(trace: [u8]) -> Framing fails BadHeader {
  // However new a trace's version is, it's accepted.
  claim if trace.size >= 8 and trace.starts_with("CTRC") and little_endian(trace[4..6]) >= 2 {
    succeeds and result == :prefixed
  }

  claim if trace.size >= 8 and trace.starts_with("CTRC") and little_endian(trace[4..6]) == 1 {
    little_endian(trace[6..8]) == 0
      or (succeeds and result is :fixed(size) and size == little_endian(trace[6..8]))
  }

  // Nothing else is accepted, and a refusal gives the first thing that's wrong.
  claim if trace.size < 8 {
    fails :cut_off
  } else if not trace.starts_with("CTRC") {
    fails :not_a_trace
  } else if little_endian(trace[4..6]) == 0 {
    fails :version_zero
  } else if little_endian(trace[4..6]) == 1 and little_endian(trace[6..8]) == 0 {
    fails :record_size_zero
  }

  if trace.size < header_size { fail :cut_off }
  if not trace.starts_with(magic) { fail :not_a_trace }
  match trace.load_le16(4) {
    0 => fail :version_zero
    1 => :fixed(RecordSize.of(trace.load_le16(6)) else fail :record_size_zero)
    else => :prefixed
  }
}

// What follows a header has no effect on how it's read.
pub proof fn header_stands_alone(start: [u8], trace: [u8]) {
  require start.size >= 8, trace.starts_with(start)

  claim (read_header(start) succeeds) == (read_header(trace) succeeds)
  claim if read_header(start) returns found { read_header(trace) == found }
}

// Where a record's own bytes are. They come after its prefix, if it has one.
pub data Extent { start: Size, end: Size }

// Finds the record that these bytes start with, or returns none if they don't hold all of it.
pub fn Framing.first_record(self, bytes: [u8]) -> Extent? {
  claim (result is not none) == @has_record(bytes)
  claim if result is some(extent) {
    extent.start == @prefix_size() and extent.end == @stored_size(bytes)
  }

  extent = match self {
    :fixed(size) => Extent { start: 0, end: size }
    :prefixed => Extent { start: 2, end: 2 + Int(try bytes.le16(0)) }
  }

  if extent.end <= bytes.size { extent } else { none }
}

// Claims describe the format in these terms.

pub spec fn Framing.prefix_size(self) -> Int {
  if self is :prefixed { 2 } else { 0 }
}

// The first record's declared length, plus its prefix.
pub spec fn Framing.stored_size(self, bytes: [u8]) -> Int {
  require bytes.size >= @prefix_size()

  match self {
    :fixed(size) => size
    :prefixed => 2 + bytes[0] + 256 * bytes[1]
  }
}

pub spec fn Framing.has_record(self, bytes: [u8]) -> Bool {
  bytes.size >= @prefix_size() and bytes.size >= @stored_size(bytes)
}
