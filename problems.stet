// What can be wrong with a record, a header or a pool, and the words for each.

// Why a record couldn't be read. The records after it still can be.
pub type Problem =
  // The record ends before the shape does.
  | too_short(length: Int, needed: Int)
  // It breaks a `where` on the shape or on one of its fields.
  | invalid_value
  // The trace ends partway through it.
  | cut_off
  // It decoded, but the user's function gave it no latency, as when it completes before it's
  // submitted.
  | no_latency

// A Problem without its details. A summary gives the kinds in this order, and in these words.
pub table ProblemKind | words: Str {
  too_short           | "too short"
  invalid_value       | "invalid value"
  cut_off             | "cut off"
  no_latency          | "no latency"
}

internal fn Problem.kind(self) -> ProblemKind {
  match self {
    :too_short(..) => :too_short
    :invalid_value => :invalid_value
    :cut_off => :cut_off
    :no_latency => :no_latency
  }
}

Problem is Shown {
  fn text(self) -> Text {
    match self {
      :too_short(length, needed) => "a length of {length}, where the shape needs {needed}"
      :invalid_value => "a value that the shape doesn't allow"
      :cut_off => "cut off by the end of the trace"
      :no_latency => "no latency"
    }
  }
}

// Without a header, there's no telling where any record starts.
pub type BadHeader = cut_off | not_a_trace | version_zero | record_size_zero

BadHeader is Shown {
  fn text(self) -> LogLine {
    match self {
      :cut_off => "the trace ends inside its header"
      :not_a_trace => "this isn't a command trace, since it doesn't start with CTRC"
      :version_zero => "the trace's version is 0, but versions start at 1"
      :record_size_zero => "the trace's header says that its records have no bytes"
    }
  }
}

pub type BadPool =
  | no_reports
  // Its records or its traces are more than a Size can count.
  | too_large

BadPool is Shown {
  fn text(self) -> Text {
    match self {
      :no_reports => "there are no reports to pool"
      :too_large => "a pool can't cover more than 2^56 records or traces"
    }
  }
}
