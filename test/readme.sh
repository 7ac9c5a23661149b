#!/bin/sh
# Checks that README.md's examples print what it shows, in a development build and in a release.
# One of those can pass where the other fails.
set -e

. test/fresh_program.sh

mkdir tmp
build_simulator tmp/simulate
tmp/simulate > trace
readme_block sh 1 | sh -e

# Runs tmp/main, given the example's number and the exit code that README.md gives for it.
expect_output() {
  status=0
  tmp/main < trace > printed 2> errors || status=$?
  readme_block text "$1" | diff - printed
  diff /dev/null errors
  test $status = "$2"
}

check_example() {
  fresh_example "$1"
  build_as tmp/main
  expect_output "$@"

  fresh_example "$1"
  release
  cp program/out/main tmp/main
  expect_output "$@"
}

check_example 1 0
check_example 2 1
