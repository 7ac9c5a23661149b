// Why a record couldn't be read. The records after it still can be.
pub type Problem =
  // The record ends before the shape does.
  | too_short(length: Int, needed: Int)
  // It breaks a `where` on the shape or on one of its fields.
  | invalid_value
  // The trace ends partway through it.
  | cut_off
  // It decoded, but the user's function gave it no latency, as when it completes before it's
  // submitted.
  | no_latency

// A Problem without its details. A summary gives the kinds in this order, and in these words.
pub table ProblemKind | words: Str {
  too_short           | "too short"
  invalid_value       | "invalid value"
  cut_off             | "cut off"
  no_latency          | "no latency"
}

internal fn Problem.kind(self) -> ProblemKind {
  match self {
    :too_short(..) => :too_short
    :invalid_value => :invalid_value
    :cut_off => :cut_off
    :no_latency => :no_latency
  }
}

Problem is Shown {
  fn text(self) -> Text {
    match self {
      :too_short(length, needed) => "a length of {length}, where the shape needs {needed}"
      :invalid_value => "a value that the shape doesn't allow"
      :cut_off => "cut off by the end of the trace"
      :no_latency => "no latency"
    }
  }
}
