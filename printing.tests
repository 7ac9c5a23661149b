import ./helpers { exact_bucket }

test "a change is rounded outward, and keeps its sign when it's under 1%" {
  expect change_text(exact_bucket(30), exact_bucket(29)) == "-3.4% to -3.3%"
  expect change_text(exact_bucket(1000), exact_bucket(999)) == "-0.1%"
  expect change_text(exact_bucket(10_000), exact_bucket(9999)) == "-0.1% to +0.0%"
  expect change_text(exact_bucket(10_000), exact_bucket(10_001)) == "+0.0% to +0.1%"
}
