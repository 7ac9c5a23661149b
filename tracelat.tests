import ./helpers {
  ChunkSize, SmallCommand, analyze_in_chunks, fixed_trace, kind_of, latency_of, prefixed_trace,
  record_of, report_of, timed,
}

// Hands over chunks of these sizes, which may be empty, and then whatever is left of the trace.
fn analyze_cut_into<R: Shape, G: Key + Owned + Copy>(
  trace: [u8],
  sizes: [Length],
  group_of: readonly fn(R) -> G,
  ticks_of: readonly fn(R) -> u64?,
  precision: Precision,
) -> Report<G> {
  var at = 0, calls = 0
  report = analyze_chunks(() => {
    calls += 1
    if calls > sizes.size + 1 { return none }
    chunk = copy trace[at..].first_items(sizes.get(calls - 1) else trace.size)
    at += chunk.size
    chunk
  }, group_of, ticks_of, precision)

  // It reads to the first none, and no further.
  expect calls == sizes.size + 2
  report
}

test "a trace becomes a histogram for each group, and a list of what couldn't be read" {
  trace = prefixed_trace([
    record_of(:read, 10, 30),
    record_of(:write, 20, 1021) + [7, 7, 7],
    [0, 1],
    record_of(:flush, 50, 49),
    record_of(:read, 60, 60),
  ]) + [5, 0, 0]

  report = analyze(trace, kind_of, latency_of)
  expect report.groups.keys() == [:read, :write]
  expect report.groups[:read].buckets().map(bucket => bucket.low) == [0, 20]
  expect report.groups[:write].percentile(99) == Bucket { low: 1000, high: 1003, count: 1 }
  expect report.unreadable == [
    Unreadable { index: 2, offset: 45, count: 1, problem: :too_short(2, 15) },
    Unreadable { index: 3, offset: 49, count: 1, problem: :no_latency },
    Unreadable { index: 5, offset: 83, count: 1, problem: :cut_off },
  ]
}

test "the caller chooses the precision" {
  report = analyze(fixed_trace(15, [record_of(:read, 0, 1000)]), kind_of, latency_of, precision: 0)
  expect report.groups[:read].buckets() == [Bucket { low: 512, high: 1023, count: 1 }]
}

test "each precision is kept, from memory and in chunks" {
  precision = each(0..=16)
  trace = fixed_trace(15, [record_of(:read, 0, 65_535)])
  report = if each(true, false) {
    analyze(trace, kind_of, latency_of, precision)
  } else {
    analyze_cut_into(trace, [9], kind_of, latency_of, precision)
  }

  // The latencies from 2^15 to 2^16 - 1 share 2^precision buckets, and this one is in the last.
  low = u64(65_536 - max(32_768 >> precision, 1))
  expect report.precision == precision
  expect report.groups[:read].buckets() == [Bucket { low, high: 65_535, count: 1 }]
}

test "a percent's last decimal can move it past the finest precision's last exact bucket" {
  report =
    report_of([timed(:read, 131_071), timed(:read, 131_072), timed(:read, 131_073)], precision: 16)
  expect report.summary(percents: [0, 33.333333, 33.333334]) == """
    group  count      p0  p33.333333     p33.333334
    read       3  131071      131071  131072-131073
    0 of 3 records couldn't be read

    """
}

test "an empty chunk doesn't end the trace, wherever it comes" {
  trace = prefixed_trace([record_of(:read, 1, 4), record_of(:write, 2, 9)])
  var sizes = List<Length>.filled(each(0..=trace.size), 1)
  report = analyze_cut_into(trace, sizes + [0, 0], kind_of, latency_of, precision: 7)
  expect report.count_in(:read) == 1 and report.count_in(:write) == 1 and report.unreadable == []
}

test "a tick counter that wraps can be measured across the wrap" {
  trace = fixed_trace(5, [SmallCommand { opcode: 2, submit: 65_530, complete: 4 }.bytes()])
  report = analyze(trace, (_: SmallCommand) => 0, c => u64(c.complete -% c.submit))
  expect report.groups[0].percentile(50)?.low == 10
}

data Narrow { submit: u64, complete: u64 }
Narrow is Shape { submit as 6, complete as 6 }

test "a tick counter that's narrower than its type wraps at its own width" {
  trace = fixed_trace(12, [[0xfa, 0xff, 0xff, 0xff, 0xff, 0xff, 4, 0, 0, 0, 0, 0]])
  report = analyze(trace, (_: Narrow) => 0, c => (c.complete -% c.submit) % (1 << 48))
  expect report.groups[0].percentile(50)?.low == 10
}

test "records may straddle the pieces of a long trace, and the longest may span two" {
  longest = record_of(:write, 0, 9) + List.filled(65_520, u8(0))
  trace = prefixed_trace(List.filled(20_000, record_of(:read, 1, 4)) + [longest, longest])
  report = analyze(trace, kind_of, latency_of)
  expect report.count_in(:read) == 20_000 and report.count_in(:write) == 2
  expect report.unreadable == []
}

test "a bad header fails the whole analysis" {
  expect analyze("", kind_of, latency_of) fails BadHeader.cut_off
  expect analyze("some other file", kind_of, latency_of) fails BadHeader.not_a_trace
  expect analyze_in_chunks("CTRC", 3, kind_of, latency_of) fails BadHeader.cut_off
}

test "an endless stream is refused as soon as its bad header is whole" {
  var calls = 0
  expect analyze_chunks(() => {
    calls += 1
    if calls == 1 { concat(["CTRX"]) } else { List.filled(4, u8(0)) }
  }, kind_of, latency_of) fails BadHeader.not_a_trace

  expect calls == 2
}

data DiskError {}

test "a failure to get the next chunk reaches the caller" {
  expect analyze_chunks(() => fail DiskError {}, kind_of, latency_of) fails DiskError {}
}

test "a failure partway through a trace isn't taken for its end" {
  var chunks = [fixed_trace(15, [record_of(:read, 1, 4)])].list()
  expect analyze_chunks(
    () => some(chunks.pop() else fail DiskError {}),
    kind_of,
    latency_of,
  ) fails DiskError {}
}

// What's written for one record: a command, and then some number of its bytes and of zeros.
data Written { command: SmallCommand, length: Length }

type Length = Int where 0 <= it <= 9

test "a report agrees with the commands that were written" (
  written: [Written],
  is_cut_off: Bool,
  chunk_size: ChunkSize,
  cuts: [Length],
  precision: Precision,
) {
  var latencies = Map<u8, List<u64>>(), bad = List<(Int, Problem)>()
  for index, item in written {
    ticks = Int(item.command.complete) - item.command.submit
    if item.length < 5 {
      bad.push((index, :too_short(item.length, 5)))
    } else if ticks < 0 {
      bad.push((index, :no_latency))
    } else {
      latencies.get_or_insert(item.command.group(), []).push(u64(ticks))
    }
  }

  var trace = prefixed_trace(written.map(item => {
    copy (item.command.bytes() + [0, 0, 0, 0])[..item.length]
  }))

  if is_cut_off {
    trace.extend([9, 0, 1, 1, 1, 2, 2])
    bad.push((written.size, :cut_off))
  }

  report = analyze(trace, SmallCommand.group, SmallCommand.latency, precision)
  expect analyze_cut_into(trace, cuts, SmallCommand.group, SmallCommand.latency, precision)
    == report
  expect analyze_in_chunks(trace, chunk_size, SmallCommand.group, SmallCommand.latency)
    == analyze(trace, SmallCommand.group, SmallCommand.latency)
  expect report.record_count == written.size + Int(is_cut_off)
  expect report.groups.keys() == latencies.keys()
  for group, expected in latencies {
    used = report.groups[group].buckets()
    expect report.groups[group].precision == precision
    expect used.sum(bucket => bucket.count) == expected.size
    for bucket in used {
      expect bucket.count == expected.count(ticks => bucket.low <= ticks <= bucket.high)
    }
  }

  expect report.unreadable.flat_map(
    run => List.filled_by(run.count, n => (run.index + n, run.problem))
  ) == bad

  for run in report.unreadable {
    expect run.offset == 8 + written[..run.index].sum(item => 2 + item.length)
  }
}

test "any bytes after a header give a report" (
  body: [u8],
  record_size: Length,
  chunk_size: ChunkSize,
) {
  header = if record_size == 0 { prefixed_trace([]) } else { fixed_trace(u16(record_size), []) }
  trace = concat([header, body])
  report = analyze(trace, SmallCommand.group, SmallCommand.latency)
  expect report == analyze_in_chunks(trace, chunk_size, SmallCommand.group, SmallCommand.latency)
  if record_size > 0 {
    expect report.record_count == body.size.ceil_div(record_size)
  }
}
