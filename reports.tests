import ./decoder { Outcome }

// Each record is one number. It's in the group of its last digit, and 0 has no latency.
fn report_of_outcomes(outcomes: [Outcome<u8>]) -> Report<u8> {
  var report = new_report<u8>(precision: 2)
  for index, outcome in outcomes {
    entry = Entry { index, offset: 10 * index, outcome }
    count_entry(
      edit report,
      entry,
      n => n % 10,
      n => if n == 0 { none } else { u64(n) },
      default_max_runs,
    )
  }

  report
}

test "each record goes into its own group's histogram" {
  report = report_of_outcomes([:decoded(7), :decoded(21), :decoded(17), :unreadable(:cut_off)])
  expect report.groups.keys() == [7, 1]
  expect report.groups[7].buckets().map(bucket => (bucket.low, bucket.high)) == [(7, 7), (16, 19)]
  expect report.count_in(7) == 2 and report.count_in(1) == 1 and report.count_in(2) == 0
  expect report.record_count == 4 and report.unreadable_count == 1
}

test "groups are listed in the order that they first appear" (records: [u8]) {
  var expected = List<u8>()
  for record in records {
    if record > 0 { expected.push_unique(record % 10) }
  }

  expect report_of_outcomes(records.map(record => Outcome.decoded(record))).groups.keys()
    == expected
}

test "only neighbors with the same problem share a run" {
  invalid = Outcome<u8>.unreadable(:invalid_value)
  report = report_of_outcomes([invalid, invalid, :decoded(5), invalid, :decoded(0), :decoded(0)])
  expect report.unreadable == [
    Unreadable { index: 0, offset: 0, count: 2, problem: :invalid_value },
    Unreadable { index: 3, offset: 30, count: 1, problem: :invalid_value },
    Unreadable { index: 4, offset: 40, count: 2, problem: :no_latency },
  ]
}

test "a summary has each group's percentiles, and what couldn't be read" {
  short = Outcome<u8>.unreadable(:too_short(1, 5))
  report = report_of_outcomes([:decoded(7), :decoded(201), short, short, :decoded(17), :decoded(0)])
  expect report.summary() == """
    group  count      p50      p90      p99    p99.9     p100
    7          2        7    16-19    16-19    16-19    16-19
    1          1  192-223  192-223  192-223  192-223  192-223
    3 of 6 records couldn't be read
      records 2 to 3, at byte 20: a length of 1, where the shape needs 5
      record 5, at byte 50: no latency

    """
}

test "a summary says when the last record is cut off" {
  expect report_of_outcomes([:unreadable(:cut_off)])
    .summary()
    .ends_with("record 0, at byte 0: cut off by the end of the trace\n")
}

test "a summary counts the unreadable records that it doesn't list" {
  report = report_of_outcomes([
    :unreadable(:invalid_value),
    :decoded(0),
    :decoded(0),
    :unreadable(:cut_off),
  ])
  expect report.summary(percents: [0, 99.999], max_runs: 1) == """
    group  count  p0  p99.999
    4 of 4 records couldn't be read
      record 0, at byte 0: a value that the shape doesn't allow
      and 3 more (1 cut off, 2 no latency)

    """
}

test "a summary lists 20 runs unless it's told otherwise" {
  runs = each(20, 21)
  report = report_of_outcomes(List.filled_by(runs, n => Outcome<u8>.unreadable(:too_short(n, 99))))
  lines = report.summary().lines().map(line => copy line)
  expect lines[21] == "  record 19, at byte 190: a length of 19, where the shape needs 99"
  expect lines[22..] == if runs == 20 { List<Text>() } else { ["  and 1 more (1 too short)"] }
}
