// What a report says of the records that couldn't be read, with README.md's shape and functions.

import ./samples { prefixed_trace }
import ./tracelat { Report, Shape, Unreadable, analyze_chunks }

data Command { opcode: u8, queue: u16, submit: u64, complete: u64 }

Command is Shape { submit as 6, complete as 6 }

type Kind = read | write | flush | other

fn kind_of(command: Command) -> Kind {
  match command.opcode {
    0 => :flush
    1 => :write
    2 => :read
    else => :other
  }
}

fn latency_of(command: Command) -> u64? { command.complete.checked_sub(command.submit) }

fn read_record(queue: u16, submit: u64, complete: u64) -> List<u8> {
  concat([[2], queue.le_bytes(), submit.le_bytes()[..6], complete.le_bytes()[..6]])
}

const good = read_record(queue: 0, submit: 100, complete: 110)
const short = List.filled(9, u8(0))

test "a long trace with scattered bad records lists only its first 1,000 runs" {
  var rest = prefixed_trace(List.filled(10_000, [good, short].list()).join([])).chunks(4096)
  report = analyze_chunks(() => rest.next().map(chunk => copy chunk), kind_of, latency_of)
  expect report.count_in(:read) == 10_000 and report.unreadable_count == 10_000
  expect report.unreadable.size == 1000
  expect report.unreadable.last()
    == Unreadable { index: 1999, offset: 27_997, count: 1, problem: :too_short(9, 15) }
}
