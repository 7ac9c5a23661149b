// Decodes a trace that arrives in chunks of any size.

import ./framing { Framing, header_size, read_header }
import ./problems { BadHeader, Problem }
import ./shapes { Shape, decode_record }

// One record of a trace. index counts records from 0, whether or not they could be read, and offset
// is where in the trace it starts, including its length prefix.
pub data Entry<R: Shape> { index: Size, offset: Size, outcome: Outcome<R> }

pub type Outcome<R: Shape> = decoded(R) | unreadable(Problem)

pub type Decoder<R: Shape> {
  // This is none until the header has arrived.
  internal readonly framing: Framing? = none,
  // The bytes from buffer[at] on haven't been decoded yet, and start at offset in the trace.
  buffer: List<u8> = [],
  at: Size = 0,
  offset: Size = 0,
  pub readonly entry_count: Size = 0,
  pub readonly is_ended: Bool = false,
}
  claim @at <= @buffer.size
  claim if @framing is none { @at == 0 }

pub fn Decoder.new() -> Decoder<R> {
  claim result.entry_count == 0 and not result.is_ended
  claim result.framing is none and result.unread().size == 0 and result.offset == 0

  Decoder {}
}

// Takes the trace's next bytes. Call next until it returns none, to get the records they complete.
pub fn Decoder.push(edit self, chunk: [u8]) fails BadHeader {
  require not @is_ended

  spec pending = (old self).unread() + chunk

  // No byte is lost or repeated, wherever the chunks are cut.
  claim if old @framing is none and @framing is not none {
    @framing == read_header(pending) and @unread() == pending[8..]
  } else {
    @framing == old @framing and @unread() == pending
  }

  claim @entry_count == old @entry_count and not @is_ended

  // An offset counts every byte that came before it, including the header's.
  claim @offset + @unread().size == old @offset + pending.size

  // Dropping the decoded bytes moves all the others, so it waits until they're half of the buffer.
  if 2 * @at >= @buffer.size {
    @buffer.remove_range(0, @at)
    @at = 0
  }

  @buffer.extend(chunk)
  if @framing is none and @buffer.size >= header_size {
    @framing = read_header(@buffer)
    @advance(header_size)
  }
}

// Says that the trace has no more bytes. If it stops partway through a record, next then reports
// it.
pub fn Decoder.end(edit self) fails BadHeader {
  claim if old @framing is not none { succeeds and @framing == old @framing }
  claim if old @framing is none and (old self).unread().size < 8 { fails :cut_off }
  claim if succeeds { @is_ended and @unread() == (old self).unread() }
  claim @entry_count == old @entry_count and @offset == old @offset

  if @framing is none { @framing = read_header(@buffer) }
  @is_ended = true
}

// Returns the next record, or none if there isn't one in the bytes that have been pushed so far.
pub fn Decoder.next(edit self) -> Entry<R>? {
  spec before = (old self).unread()

  // A record is decoded from the bytes inside its declared length and no others, and the next one
  // starts right after them.
  claim if @framing is some(framing) and framing.has_record(before) {
    result is some(entry)
      and is_outcome_of(entry.outcome, before[framing.prefix_size()..framing.stored_size(before)])
      and @unread() == before[framing.stored_size(before)..]
  } else if @framing is not none and @is_ended and before.size > 0 {
    result is some(entry) and entry.outcome is :unreadable(:cut_off) and @unread().size == 0
  } else {
    result is none and @unread() == before
  }

  claim if result is some(entry) {
    entry.index == old @entry_count and entry.offset == old @offset
  }

  claim @entry_count == old @entry_count + Int(result is not none)
  claim @offset + @unread().size == old @offset + before.size
  claim @framing == old @framing and @is_ended == old @is_ended

  rest = @buffer[@at..]
  if (try @framing).first_record(rest) is some(extent) {
    outcome = outcome_of<R>(rest[extent.start..extent.end])
    return @take_entry(extent.end, outcome)
  }

  if @is_ended and not rest.is_empty() {
    @take_entry(rest.size, :unreadable(:cut_off))
  } else {
    none
  }
}

fn Decoder.take_entry(edit self, size: Size, take outcome: Outcome<R>) -> Entry<R> {
  require @framing is not none, size <= @buffer.size - @at

  entry = Entry { index: @entry_count, offset: @offset, outcome }
  @entry_count += 1
  @advance(size)
  entry
}

fn Decoder.advance(edit self, size: Size) {
  require @framing is not none, size <= @buffer.size - @at

  @at += size
  @offset = Size.of(@offset + size) else panic("a trace is at most 2^56 bytes")
}

fn outcome_of<R: Shape>(bytes: [u8]) -> Outcome<R> {
  :decoded(decode_record<R>(bytes) catch problem { return :unreadable(problem) })
}

pub spec fn Decoder.unread(self) -> [u8] { @buffer[@at..] }

spec fn is_outcome_of<R: Shape>(outcome: Outcome<R>, bytes: [u8]) -> Bool {
  match outcome {
    :decoded(record) => decode_record<R>(bytes) returns expected and identical(record, expected)
    :unreadable(problem) => decode_record<R>(bytes) fails expected and problem == expected
  }
}
