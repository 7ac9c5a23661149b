// README.md's shape and functions, and some records of that shape.

import ./tracelat { Report, Shape }

pub data Command { opcode: u8, queue: u16, submit: u64, complete: u64 }

pub Command is Shape { submit as 6, complete as 6 }

pub type Kind = read | write | flush | other

pub fn kind_of(command: Command) -> Kind {
  match command.opcode {
    0 => :flush
    1 => :write
    2 => :read
    else => :other
  }
}

pub fn latency_of(command: Command) -> u64? { command.complete.checked_sub(command.submit) }

pub fn read_record(queue: u16, submit: u64, complete: u64) -> List<u8> {
  concat([[2], queue.le_bytes(), submit.le_bytes()[..6], complete.le_bytes()[..6]])
}

pub const good = read_record(queue: 0, submit: 100, complete: 110)
pub const short = List.filled(9, u8(0))
pub const backward = read_record(queue: 0, submit: 110, complete: 100)

pub fn counts_by_kind<G: Key + Owned + Copy>(report: Report<G>) -> List<Int> {
  [
    report.count_unreadable(:too_short),
    report.count_unreadable(:invalid_value),
    report.count_unreadable(:cut_off),
    report.count_unreadable(:no_latency),
  ]
}
