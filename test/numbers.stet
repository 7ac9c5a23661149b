// For the scripts that make large reports.
import tracelat

// The report of a trace whose records are these numbers, all in one group. Each is its own latency,
// apart from 0, which has none.
pub fn report_of_numbers(
  numbers: [u64],
  group: Int,
  precision: tracelat.Precision,
) -> tracelat.Report<Int> {
  var trace = concat(["CTRC", [1, 0, 8, 0]])
  for number in numbers { trace.put_le64(number) }
  tracelat.analyze(trace, (_: u64) => group, n => if n == 0 { none } else { n }, precision)
}
