// What a report says of the records that couldn't be read, with README.md's shape and functions.

import ./samples { prefixed_trace }
import ./tracelat { Problem, Report, Shape, Unreadable, analyze, analyze_chunks }

data Command { opcode: u8, queue: u16, submit: u64, complete: u64 }

Command is Shape { submit as 6, complete as 6 }

type Kind = read | write | flush | other

fn kind_of(command: Command) -> Kind {
  match command.opcode {
    0 => :flush
    1 => :write
    2 => :read
    else => :other
  }
}

fn latency_of(command: Command) -> u64? { command.complete.checked_sub(command.submit) }

fn read_record(queue: u16, submit: u64, complete: u64) -> List<u8> {
  concat([[2], queue.le_bytes(), submit.le_bytes()[..6], complete.le_bytes()[..6]])
}

const good = read_record(queue: 0, submit: 100, complete: 110)
const short = List.filled(9, u8(0))

fn counts_by_kind<G: Key + Owned + Copy>(report: Report<G>) -> List<Int> {
  [
    report.count_unreadable(:too_short),
    report.count_unreadable(:invalid_value),
    report.count_unreadable(:cut_off),
    report.count_unreadable(:no_latency),
  ]
}

test "a long trace with scattered bad records lists only its first 1,000 runs" {
  var rest = prefixed_trace(List.filled(10_000, [good, short].list()).join([])).chunks(4096)
  report = analyze_chunks(() => rest.next().map(chunk => copy chunk), kind_of, latency_of)
  expect report.count_in(:read) == 10_000 and report.unreadable_count == 10_000
  expect counts_by_kind(report) == [10_000, 0, 0, 0]
  expect report.unreadable.size == 1000
  expect report.unreadable.last()
    == Unreadable { index: 1999, offset: 27_997, count: 1, problem: :too_short(9, 15) }
}

type Queue = u16 where it < 1024

// Unlike a Command, this can have an invalid value.
data Checked { opcode: u8, queue: Queue, submit: u64, complete: u64 }

Checked is Shape { submit as 6, complete as 6 }

fn queue_of(command: Checked) -> Int { command.queue }

fn checked_latency(command: Checked) -> u64? { command.complete.checked_sub(command.submit) }

// There are only a few, so that neighbors often have the same problem.
type Sample = fast | slow | nine_bytes | empty | bad_queue | backward

table bytes_of(sample: Sample) -> List<u8> {
  :fast       => good
  :slow       => read_record(queue: 1, submit: 0, complete: 5000)
  :nine_bytes => short
  :empty      => []
  :bad_queue  => read_record(queue: 1024, submit: 100, complete: 110)
  :backward   => read_record(queue: 0, submit: 110, complete: 100)
}

table problem_of(sample: Sample) -> Problem? {
  :fast or :slow => none
  :nine_bytes    => :too_short(9, 15)
  :empty         => :too_short(0, 15)
  :bad_queue     => :invalid_value
  :backward      => :no_latency
}

// Every run in a trace of these samples, worked out without decoding it.
fn runs_in(samples: [Sample]) -> List<Unreadable> {
  var runs = List<Unreadable>(), index = 0, offset = 8
  for alike in samples.chunks_by(sample => sample) {
    if problem_of(alike[0]) is some(problem) {
      runs.push(Unreadable { index, offset, count: alike.size, problem })
    }

    index += alike.size
    offset += alike.size * (2 + bytes_of(alike[0]).size)
  }

  runs
}

type ChunkSize = Int where 1 <= it <= 40

test "a limit keeps the first runs whole, and changes nothing else" (
  samples: [Sample],
  is_cut_off: Bool,
  chunk_size: ChunkSize,
) {
  var trace = prefixed_trace(samples.map(bytes_of)), runs = runs_in(samples)
  if is_cut_off {
    runs.push(Unreadable { index: samples.size, offset: trace.size, count: 1, problem: :cut_off })
    trace.extend([15, 0, 2])
  }

  unlimited = analyze(trace, queue_of, checked_latency, max_runs: Int.max_value())
  expect unlimited.unreadable == runs
  for max_runs in 0..=runs.size + 1 {
    report = analyze(trace, queue_of, checked_latency, max_runs: max_runs)
    expect report.unreadable == runs.first_items(max_runs)
    expect report.record_count == samples.size + Int(is_cut_off)
    expect report.unreadable_count == runs.sum(run => run.count)
    expect counts_by_kind(report) == [
      samples.count(sample => sample is :nine_bytes | :empty),
      samples.count(sample => sample is :bad_queue),
      Int(is_cut_off),
      samples.count(sample => sample is :backward),
    ]

    expect report.groups == unlimited.groups and report.groups.keys() == unlimited.groups.keys()
    expect (report == unlimited) == (max_runs >= runs.size)

    var rest = trace.chunks(chunk_size)
    expect report == analyze_chunks(
      () => rest.next().map(chunk => copy chunk),
      queue_of,
      checked_latency,
      max_runs: max_runs,
    )
  }
}
