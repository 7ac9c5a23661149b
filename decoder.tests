import sim
import tasks
import ./helpers { Command, SmallCommand, fixed_trace, good, prefixed_trace }

const read = SmallCommand { opcode: 2, submit: 100, complete: 350 }
const write = SmallCommand { opcode: 1, submit: 400, complete: 900 }

fn entries_of(trace: [u8], chunk_size: Int = 1 << 20) -> List<Entry<SmallCommand>> {
  var decoder = Decoder<SmallCommand>(), entries = List<Entry<SmallCommand>>()
  for chunk in trace.chunks(chunk_size) {
    decoder.push(chunk)
    while decoder.next() is some(entry) { entries.push(entry) }
  }

  decoder.end()
  while decoder.next() is some(entry) { entries.push(entry) }
  entries
}

fn outcomes_of(trace: [u8]) -> List<Outcome<SmallCommand>> {
  entries_of(trace).map(entry => entry.outcome)
}

test "each record comes with its position, wherever the chunks are cut" {
  trace = prefixed_trace([read.bytes(), [], write.bytes() + [9, 9]]) + [5, 0, 1]
  expect entries_of(trace, chunk_size: each(1..=30)) == [
    Entry { index: 0, offset: 8, outcome: :decoded(read) },
    Entry { index: 1, offset: 15, outcome: :unreadable(:too_short(0, 5)) },
    Entry { index: 2, offset: 17, outcome: :decoded(write) },
    Entry { index: 3, offset: 26, outcome: :unreadable(:cut_off) },
  ]
}

test "a short record doesn't borrow bytes from the next" {
  expect outcomes_of(prefixed_trace([copy read.bytes()[..4], write.bytes()]))
    == [:unreadable(:too_short(4, 5)), :decoded(write)]
}

test "old and new versions give the same commands" (
  commands: [SmallCommand],
  extra: [u8; 3],
  kept: u8,
) {
  expected = commands.map(command => Outcome.decoded(command))
  extended = commands.map(command => concat([command.bytes(), extra]))
  ragged = commands.map(command => concat([command.bytes(), extra[..(command.opcode ^ kept) % 4]]))
  expect outcomes_of(fixed_trace(5, commands.map(command => command.bytes()))) == expected
  expect outcomes_of(fixed_trace(8, extended)) == expected
  expect outcomes_of(prefixed_trace(extended)) == expected
  expect outcomes_of(prefixed_trace(ragged, version: 65_535)) == expected
}

test "a record that the trace cuts off is reported, even if its known fields are there" {
  records = [read.bytes() + [9], write.bytes() + [9]]
  trace = if each(true, false) { fixed_trace(6, records) } else { prefixed_trace(records) }
  expect outcomes_of(trace[..trace.size - each(1..=5)]) == [:decoded(read), :unreadable(:cut_off)]
}

test "half a length prefix is reported" {
  expect outcomes_of(prefixed_trace([]) + [5]) == [:unreadable(:cut_off)]
}

test "a trace can have no records, but needs a header" {
  expect entries_of(prefixed_trace([])) == []
  expect entries_of(prefixed_trace([])[..each(0..8)]) fails :cut_off
  expect entries_of("some other file") fails :not_a_trace
}

test "a decoder that refused its header keeps refusing" {
  var decoder = Decoder<SmallCommand>()
  expect decoder.push("some other file") fails :not_a_trace
  expect decoder.push(prefixed_trace([read.bytes()])) fails :not_a_trace
  expect decoder.end() fails :not_a_trace
  expect decoder.next() is none
}

test "a decoder can be ended twice, but a push after that panics" {
  var decoder = Decoder<Command>()
  decoder.push(prefixed_trace([good]))
  expect decoder.end() succeeds
  expect decoder.end() succeeds
  expect decoder.next()?.outcome
    == :decoded(Command { opcode: 2, queue: 0, submit: 100, complete: 110 })
  expect decoder.next() is none

  sim.allow_panics(1)
  expect tasks.isolated(() => {
    var ended = copy decoder
    ended.push(good)
  }) fails tasks.StopReport { reason: :panic, .. }
}

test "a decoder keeps only the bytes that it hasn't decoded" {
  var decoder = Decoder<SmallCommand>()
  decoder.push(fixed_trace(5, []))
  for _ in 0..100 {
    decoder.push(read.bytes())
    expect decoder.next()?.outcome == :decoded(read) and decoder.buffer.size == 5
  }
}

test "a caller who falls behind isn't slowed by the records that are waiting" {
  var decoder = Decoder<SmallCommand>()
  decoder.push(fixed_trace(5, []) + List.filled(50_000_000, u8(0)))
  for _ in 0..100_000 {
    decoder.push(read.bytes())
    expect decoder.next() is not none
  }
}

// A caller pushes so many bytes, and then asks for so many records.
data Turn { bytes: TurnSize, records: TurnSize }

type TurnSize = Int where 0 <= it <= 30

test "any order of calls gives the same records, in linear time and memory" (turns: [Turn]) {
  trace = prefixed_trace(List.filled_by(6 * turns.size, n => copy (read.bytes() + [9])[..n % 7]))
  var decoder = Decoder<SmallCommand>()
  var entries = List<Entry<SmallCommand>>()
  var pushed = 0
  var moved = 0
  for turn in turns {
    chunk = trace[pushed..].first_items(turn.bytes)
    (waiting, size_before) = (decoder.buffer.size - decoder.at, decoder.buffer.size)
    decoder.push(chunk)
    pushed += chunk.size

    // Dropping bytes from the buffer's front moves all those that are waiting.
    if decoder.buffer.size < size_before + chunk.size { moved += waiting }
    expect moved <= pushed and decoder.buffer.size <= 2 * waiting + chunk.size
    for _ in 0..turn.records {
      if decoder.next() is some(entry) { entries.push(entry) }
    }
  }

  if pushed < header_size { return }
  decoder.end()
  while decoder.next() is some(entry) { entries.push(entry) }
  expect entries == entries_of(trace[..pushed])
}
