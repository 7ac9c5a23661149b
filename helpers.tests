// The helpers that more than one file of tests uses.

import ./tracelat { Bucket, Precision, Report, RunLimit, Shape, analyze, analyze_chunks }

pub fn fixed_trace(record_size: u16, records: [List<u8>]) -> List<u8> {
  concat(["CTRC", [1, 0], record_size.le_bytes(), records.join([])])
}

pub fn prefixed_trace(records: [List<u8>], version: u16 = 2) -> List<u8> {
  var trace = concat(["CTRC", version.le_bytes(), [0, 0]])
  for record in records {
    trace.put_le16(u16(record.size))
    trace.extend(record)
  }

  trace
}

// README.md's shape and functions. A record has 15 bytes.
pub data Command { opcode: u8, queue: u16, submit: u64, complete: u64 }

pub Command is Shape { submit as 6, complete as 6 }

pub type Kind = read | write | flush | other

pub fn kind_of(command: Command) -> Kind {
  match command.opcode {
    0 => :flush
    1 => :write
    2 => :read
    else => :other
  }
}

pub fn latency_of(command: Command) -> u64? { command.complete.checked_sub(command.submit) }

table opcode_of(kind: Kind) -> u8 {
  :flush => 0
  :write => 1
  :read  => 2
  :other => 3
}

pub fn record_of(kind: Kind, submit: u64, complete: u64, queue: u16 = 0) -> List<u8> {
  concat([[opcode_of(kind)], queue.le_bytes(), submit.le_bytes()[..6], complete.le_bytes()[..6]])
}

// A record of this kind and latency.
pub fn timed(kind: Kind, latency: u64) -> List<u8> { record_of(kind, submit: 0, complete: latency) }

pub const good = record_of(:read, submit: 100, complete: 110)
pub const short = List.filled(9, u8(0))
pub const backward = record_of(:read, submit: 110, complete: 100)

// A shape of 5 bytes, for generated tests. Any value of it can be written, and even a few drawn
// bytes make a whole record.
pub data SmallCommand { opcode: u8, submit: u16, complete: u16 }

pub fn SmallCommand.bytes(self) -> List<u8> {
  concat([[@opcode], @submit.le_bytes(), @complete.le_bytes()])
}

// Drawn opcodes fall evenly into these groups, where kind_of would call nearly all of them other.
pub fn SmallCommand.group(self) -> u8 { @opcode % 3 }

pub fn SmallCommand.latency(self) -> u64? { u64.of(Int(@complete) - @submit) }

pub fn report_of(
  records: [List<u8>],
  precision: Precision = 7,
  max_runs: RunLimit = 1000,
) -> Report<Kind> {
  analyze(prefixed_trace(records), kind_of, latency_of, precision, max_runs)
}

pub type ChunkSize = Int where 1 <= it <= 40

pub fn chunks_of(trace: [u8], chunk_size: Int) -> Deque<List<u8>> {
  var chunks = Deque<List<u8>>()
  for chunk in trace.chunks(chunk_size) { chunks.push_back(copy chunk) }
  chunks
}

pub fn analyze_in_chunks<R: Shape, G: Key + Owned + Copy>(
  trace: [u8],
  chunk_size: Int,
  group_of: readonly fn(R) -> G,
  ticks_of: readonly fn(R) -> u64?,
  max_runs: RunLimit = 1000,
) -> Report<G> {
  var chunks = chunks_of(trace, chunk_size)
  analyze_chunks(() => chunks.pop_front(), group_of, ticks_of, max_runs: max_runs)
}

pub fn counts_by_kind<G: Key + Owned + Copy>(report: Report<G>) -> List<Int> {
  [
    report.count_unreadable(:too_short),
    report.count_unreadable(:invalid_value),
    report.count_unreadable(:cut_off),
    report.count_unreadable(:no_latency),
  ]
}

pub fn bucket_between(low: u64, high: u64) -> Bucket { Bucket { low, high, count: 1 } }

pub fn exact_bucket(latency: u64) -> Bucket { bucket_between(latency, latency) }

// For a limit on runs, or anything else that should often be below a drawn list's size.
pub type SmallCount = Int where 0 <= it <= 6

pub type WholePercent = Int where 0 <= it <= 100

// The tests' model of a percentile. It's none if there are no latencies.
pub fn sorted_percentile(latencies: [u64], percent: WholePercent) -> Int? {
  rank = max((latencies.size * percent).ceil_div(100), 1)
  Int(try latencies.sorted().get(rank - 1))
}
