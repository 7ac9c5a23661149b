// What a report says of the records that couldn't be read, with README.md's shape and functions.

import ./helpers {
  ChunkSize, SmallCount, analyze_in_chunks, backward, chunks_of, counts_by_kind, fixed_trace, good,
  kind_of, latency_of, prefixed_trace, record_of, short, timed,
}
import ./tracelat { Bucket, Problem, RunLimit, Shape, Unreadable, analyze, analyze_chunks, pool }

// It has four runs, the last of which is a good record that's cut off.
const mixed_trace = prefixed_trace([
  good,
  short,
  short,
  backward,
  backward,
  backward,
  good,
  short,
  good,
]) + [15, 0, 2, 0, 0]

test "a long trace with scattered bad records lists only its first 1,000 runs" {
  var chunks = chunks_of(prefixed_trace(List.filled(10_000, [good, short].list()).join([])), 4096)
  report = analyze_chunks(() => chunks.pop_front(), kind_of, latency_of)
  expect report.count_in(:read) == 10_000 and report.unreadable_count == 10_000
  expect counts_by_kind(report) == [10_000, 0, 0, 0]
  expect report.unreadable.size == 1000
  expect report.unreadable.last()
    == Unreadable { index: 1999, offset: 27_997, count: 1, problem: :too_short(9, 15) }
  expect report.summary().ends_with("  and 9980 more (9980 too short)\n")
}

test "a whole trace has the same limit of 1,000 runs" {
  runs = each(1000, 1001)
  trace = prefixed_trace(List.filled(runs, [good, short].list()).join([]))
  expect analyze(trace, kind_of, latency_of).unreadable.size == 1000
  expect analyze(trace, kind_of, latency_of, max_runs: 1001).unreadable.size == runs
}

test "the runs past the limit are counted by kind, wherever the chunks are cut" {
  report = analyze(mixed_trace, kind_of, latency_of, max_runs: 2)
  expect report == analyze_in_chunks(mixed_trace, each(1, 7), kind_of, latency_of, max_runs: 2)
  expect report.count_in(:read) == 3 and counts_by_kind(report) == [3, 0, 1, 3]
  expect report.summary().ends_with("""
    7 of 10 records couldn't be read
      records 1 to 2, at byte 25: a length of 9, where the shape needs 15
      records 3 to 5, at byte 47: no latency
      and 2 more (1 too short, 1 cut off)

    """)
}

test "a limit of 0 lists no runs" {
  report = analyze(mixed_trace, kind_of, latency_of, max_runs: 0)
  expect report.count_in(:read) == 3 and counts_by_kind(report) == [3, 0, 1, 3]
  expect report.unreadable == []
  expect report.summary().ends_with("""
    7 of 10 records couldn't be read
      and 7 more (3 too short, 1 cut off, 3 no latency)

    """)
}

test "a summary has a line for more only if it doesn't show every run" {
  report = analyze(mixed_trace, kind_of, latency_of, max_runs: 4)
  expect report.unreadable.map(run => (run.index, run.offset))
    == [(1, 25), (3, 47), (7, 115), (9, 143)]
  expect report.summary().ends_with("  record 9, at byte 143: cut off by the end of the trace\n")
  expect report.summary(max_runs: 1)
    .ends_with("  and 5 more (1 too short, 1 cut off, 3 no latency)\n")
}

test "a summary takes the largest limit, as an analysis does" {
  limit = Int.max_value()
  trace = prefixed_trace(List.filled(25, [timed(:read, 100), backward].list()).join([]))
  report = analyze(trace, kind_of, latency_of, max_runs: limit)

  all = report.summary(max_runs: limit)
  expect all.count("  record ") == 25 and all.ends_with("  record 49, at byte 841: no latency\n")

  first = report.summary()
  expect first.count("  record ") == 20 and first.ends_with("  and 5 more (5 no latency)\n")
}

test "the last listed run doesn't take in later records that have its problem" {
  trace = prefixed_trace([short, backward, short, short])
  report = analyze(trace, kind_of, latency_of, max_runs: 1)
  expect report.unreadable
    == [Unreadable { index: 0, offset: 8, count: 1, problem: :too_short(9, 15) }]
  expect report.summary().ends_with("  and 3 more (2 too short, 1 no latency)\n")
}

test "zeros after a version 1 trace are counted as commands" {
  report = analyze(fixed_trace(15, [good]) + List.filled(30, u8(0)), kind_of, latency_of)
  expect report.count_in(:read) == 1 and report.record_count == 3 and report.unreadable_count == 0
  expect report.groups[:flush].buckets() == [Bucket { low: 0, high: 0, count: 2 }]
}

test "a version 1 trace whose records are too short has one run of them, and then its cut end" {
  report = analyze(fixed_trace(9, []) + List.filled(31, u8(0)), kind_of, latency_of)
  expect report.summary(percents: []) == """
    group  count
    4 of 4 records couldn't be read
      records 0 to 2, at byte 8: a length of 9, where the shape needs 15
      record 3, at byte 35: cut off by the end of the trace

    """
}

test "joining two traces loses a record that pooling their reports keeps" {
  trace = prefixed_trace([timed(:read, 10)])
  joined = analyze(trace + trace, kind_of, latency_of)
  expect joined.count_in(:read) == 1
  expect joined.summary().ends_with("""
    1 of 2 records couldn't be read
      record 1, at byte 25: cut off by the end of the trace

    """)

  report = analyze(trace, kind_of, latency_of)
  pooled = pool([report, report])
  expect pooled.count_in(:read) == 2 and pooled.unreadable_count == 0 and pooled.unreadable == []
}

type ValidQueue = u16 where it < 1024

// Unlike a Command, this can have an invalid value.
data CheckedCommand { opcode: u8, queue: ValidQueue, submit: u64, complete: u64 }

CheckedCommand is Shape { submit as 6, complete as 6 }

fn queue_of(command: CheckedCommand) -> Int { command.queue }

fn checked_latency(command: CheckedCommand) -> u64? { command.complete.checked_sub(command.submit) }

test "invalid values have their own count, and short records of any length share one" {
  reads = [1023, 1024, 65_535].map(queue => record_of(:read, 100, 110, u16(queue)))
  report = analyze(prefixed_trace(reads + [short, []]), queue_of, checked_latency, max_runs: 0)
  expect report.groups.keys() == [1023] and report.count_in(1023) == 1
  expect report.summary().ends_with("  and 4 more (2 too short, 2 invalid value)\n")
}

// There are only a few, so that neighbors often have the same problem.
type StockRecord = fast | slow | nine_bytes | empty | bad_queue | backward

table bytes_of(record: StockRecord) -> List<u8> {
  :fast       => good
  :slow       => record_of(:read, submit: 0, complete: 5000, queue: 1)
  :nine_bytes => short
  :empty      => []
  :bad_queue  => record_of(:read, submit: 100, complete: 110, queue: 1024)
  :backward   => backward
}

table problem_of(record: StockRecord) -> Problem? {
  :fast or :slow => none
  :nine_bytes    => :too_short(9, 15)
  :empty         => :too_short(0, 15)
  :bad_queue     => :invalid_value
  :backward      => :no_latency
}

// Every run in a trace of these records, worked out without decoding it.
fn runs_in(records: [StockRecord]) -> List<Unreadable> {
  var runs = List<Unreadable>(), index = 0, offset = 8
  for alike in records.chunks_by(record => record) {
    if problem_of(alike[0]) is some(problem) {
      runs.push(Unreadable { index, offset, count: alike.size, problem })
    }

    index += alike.size
    offset += alike.size * (2 + bytes_of(alike[0]).size)
  }

  runs
}

test "a limit keeps the first runs whole, and changes nothing else" (
  records: [StockRecord],
  is_cut_off: Bool,
  chunk_size: ChunkSize,
) {
  var trace = prefixed_trace(records.map(bytes_of)), runs = runs_in(records)
  if is_cut_off {
    runs.push(Unreadable { index: records.size, offset: trace.size, count: 1, problem: :cut_off })
    trace.extend([15, 0, 2])
  }

  unlimited = analyze(trace, queue_of, checked_latency, max_runs: Int.max_value())
  expect unlimited.unreadable == runs
  for max_runs in 0..=runs.size + 1 {
    report = analyze(trace, queue_of, checked_latency, max_runs: max_runs)
    expect report.unreadable == runs.first_items(max_runs)
    expect report.record_count == records.size + Int(is_cut_off)
    expect report.unreadable_count == runs.sum(run => run.count)
    expect counts_by_kind(report) == [
      records.count(record => record is :nine_bytes | :empty),
      records.count(record => record is :bad_queue),
      Int(is_cut_off),
      records.count(record => record is :backward),
    ]

    expect report.groups == unlimited.groups and report.groups.keys() == unlimited.groups.keys()
    expect (report == unlimited) == (max_runs >= runs.size)
    expect report == analyze_in_chunks(trace, chunk_size, queue_of, checked_latency, max_runs)
  }
}

test "every call that has a limit on runs takes any that an analysis does" (
  records: [StockRecord],
  limit: RunLimit,
) {
  trace = prefixed_trace(records.map(bytes_of))
  whole = analyze(trace, kind_of, latency_of, max_runs: Int.max_value())
  limited = analyze(trace, kind_of, latency_of, max_runs: limit)
  expect limited.unreadable.size == min(limit, whole.unreadable.size)
  expect analyze_in_chunks(trace, 7, kind_of, latency_of, max_runs: limit) == limited
  expect pool([whole], max_runs: limit) == limited

  summary = whole.summary(max_runs: limit)
  expect summary.count("  record") == limited.unreadable.size
  expect summary.contains(" more (") == (limit < whole.unreadable.size)
}

test "a summary's last line covers the runs past either limit" (
  records: [StockRecord],
  kept: SmallCount,
  shown: SmallCount,
) {
  report = analyze(prefixed_trace(records.map(bytes_of)), queue_of, checked_latency, max_runs: kept)
  runs = runs_in(records)
  var expected = runs.first_items(min(kept, shown)).map(run => "  {run}")
  if runs.get(expected.size) is some(first_hidden) {
    hidden = records[first_hidden.index..].filter_map(problem_of)
    kinds = [
      "{hidden.count(problem => problem is :too_short(..))} too short",
      "{hidden.count(problem => problem is :invalid_value)} invalid value",
      "{hidden.count(problem => problem is :no_latency)} no latency",
    ].filter(kind => not kind.starts_with("0"))
    expected.push("  and {hidden.size} more ({kinds.join(", ")})")
  }

  (_, ending) = report.summary(max_runs: shown).cut_text("couldn't be read\n")
  expect ending == expected.map(line => "{line}\n").join("")
}
