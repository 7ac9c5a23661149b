import ./decoder { Outcome }

// Each record is one number. It's in the group of its last digit, and 0 has no latency.
fn report_of(outcomes: [Outcome<u8>]) -> Report<u8> {
  var report = new_report<u8>(precision: 2)
  for index, outcome in outcomes {
    entry = Entry { index, offset: 10 * index, outcome }
    count_entry(edit report, entry, n => n % 10, n => if n == 0 { none } else { u64(n) })
  }

  report
}

test "each record goes into its own group's histogram" {
  report = report_of([:decoded(7), :decoded(21), :decoded(17), :unreadable(:cut_off)])
  expect report.groups.keys() == [7, 1]
  expect report.groups[7].buckets().map(bucket => (bucket.low, bucket.high)) == [(7, 7), (16, 19)]
  expect report.count_in(7) == 2 and report.count_in(1) == 1 and report.count_in(2) == 0
  expect report.record_count == 4 and report.unreadable_count() == 1
}

test "only neighbors with the same problem share a run" {
  invalid = Outcome<u8>.unreadable(:invalid_value)
  report = report_of([invalid, invalid, :decoded(5), invalid, :decoded(0), :decoded(0)])
  expect report.unreadable == [
    Unreadable { index: 0, offset: 0, count: 2, problem: :invalid_value },
    Unreadable { index: 3, offset: 30, count: 1, problem: :invalid_value },
    Unreadable { index: 4, offset: 40, count: 2, problem: :no_latency },
  ]
}
