test "a refusal says what's wrong with the header" {
  expect BadHeader.all.map(problem => "{problem}") == [
    "the trace ends inside its header",
    "this isn't a command trace, since it doesn't start with CTRC",
    "the trace's version is 0, but versions start at 1",
    "the trace's header says that its records have no bytes",
  ]
}
