#!/bin/sh
# Follows README.md from an empty folder, and checks that each example prints what's shown. Then it
# does so for a development build and a release, since one can pass where another fails.
set -e

. test/fresh_program.sh

# Runs the commands on standard input in the reader's folder.
as_reader() { (cd reader && TRACELAT=$package sh -e); }

# Example n's commands are README.md's block n + 1, whose last line runs tmp/main.
commands() { readme_block sh $((example + 1)); }

expect_output() {
  status=0
  commands | tail -n 1 | as_reader > printed 2> errors || status=$?
  readme_block text $example | diff - printed
  diff /dev/null errors
  test $status = $exit_code
}

check_example() {
  example=$1 exit_code=$2

  readme_example $example > reader/src/main.stet
  commands | sed '$d' | as_reader
  expect_output

  fresh_example $example
  build_as reader/tmp/main
  expect_output

  fresh_example $example
  release
  cp program/out/main reader/tmp/main
  expect_output
}

mkdir reader
readme_block sh 1 | as_reader
check_example 1 0

# This one exits with 1, since the reads are slower.
check_example 2 1
