// README.md's shape and functions, and some records of that shape.

import ./samples { prefixed_trace }
import ./tracelat { Precision, Report, RunLimit, Shape, analyze }

pub data Command { opcode: u8, queue: u16, submit: u64, complete: u64 }

pub Command is Shape { submit as 6, complete as 6 }

pub type Kind = read | write | flush | other

pub fn kind_of(command: Command) -> Kind {
  match command.opcode {
    0 => :flush
    1 => :write
    2 => :read
    else => :other
  }
}

pub fn latency_of(command: Command) -> u64? { command.complete.checked_sub(command.submit) }

pub fn read_record(queue: u16, submit: u64, complete: u64) -> List<u8> {
  concat([[2], queue.le_bytes(), submit.le_bytes()[..6], complete.le_bytes()[..6]])
}

pub const good = read_record(queue: 0, submit: 100, complete: 110)
pub const short = List.filled(9, u8(0))
pub const backward = read_record(queue: 0, submit: 110, complete: 100)

table opcode_of(kind: Kind) -> u8 {
  :flush => 0
  :write => 1
  :read  => 2
  :other => 3
}

// A record of this kind and latency.
pub fn timed(kind: Kind, latency: u64) -> List<u8> {
  concat([[opcode_of(kind)], read_record(queue: 0, submit: 0, complete: latency)[1..]])
}

pub fn report_of(
  records: [List<u8>],
  precision: Precision = 7,
  max_runs: RunLimit = 1000,
) -> Report<Kind> {
  analyze(prefixed_trace(records), kind_of, latency_of, precision, max_runs)
}

pub fn counts_by_kind<G: Key + Owned + Copy>(report: Report<G>) -> List<Int> {
  [
    report.count_unreadable(:too_short),
    report.count_unreadable(:invalid_value),
    report.count_unreadable(:cut_off),
    report.count_unreadable(:no_latency),
  ]
}
