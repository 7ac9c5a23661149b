#!/bin/sh
# Releases a fresh program for each of the package's calls. A release only proves the claims that
# its program needs, so a call that's refused by itself can pass beside others.
#
# slow/release_types.sh passes its own declarations, and then its own way to get a report.
set -e

. test/fresh_program.sh

declarations=${1:-$(readme_declarations)}
report=${2:-'tracelat.analyze(io.read_stdin(), kind_of, latency_of)'}

# Releases a program that makes the call named first. The other arguments are its main's lines.
call() {
  echo "$1" >> called
  shift
  { echo "$declarations"; echo; echo 'fn main() {'; printf '  %s\n' "$@"; echo '}'; } | fresh_program
  release
}

# These print the expression that comes last.
on_report() { call "$1" "report = $report" "Console.print(\"{$2}\")"; }
on_groups() { on_report "$1" "report.groups.map((_, histogram) => $2)"; }
on_comparison() { on_report "$1" "tracelat.compare(report, report).$2"; }
on_decoder() { call "$1" 'var decoder = tracelat.Decoder<Command>()' "$2"; }

call analyze \
  'Console.print("{tracelat.analyze(io.read_stdin(), kind_of, latency_of).unreadable}")'
call analyze_chunks \
  'Console.print("{tracelat.analyze_chunks(io.read_stdin_chunk, kind_of, latency_of).unreadable}")'

on_report pool 'tracelat.pool([report, report]).record_count'
on_report Report.count_in 'report.groups.keys().map(group => report.count_in(group))'
on_report Report.count_unreadable 'report.count_unreadable(:cut_off)'
on_report Report.summary 'report.summary()'

on_comparison compare 'groups.size'
on_comparison Comparison.overall_verdict 'overall_verdict() is :slower'
on_comparison Comparison.summary 'summary()'

on_groups Histogram.buckets 'histogram.buckets()'
on_groups Histogram.percentile 'histogram.percentile(50)?.high else 0'
on_groups Histogram.percentiles 'histogram.percentiles([50, 99]) else []'
call Histogram.new 'Console.print("{tracelat.Histogram().total}")'
call Histogram.add 'var histogram = tracelat.Histogram()' 'histogram.add(1)' \
  'Console.print("{histogram.total}")'

call Decoder.new 'Console.print("{tracelat.Decoder<Command>().entry_count}")'
on_decoder Decoder.push 'decoder.push(io.read_stdin())'
on_decoder Decoder.end 'decoder.end()'
on_decoder Decoder.next 'Console.print("{decoder.next() is none}")'

# A call that's added to the package needs a program here too.
(cd "$package" && stet doc tracelat.stet --quiet) |
  sed -n 's/^pub fn \([A-Za-z0-9_.]*\).*/\1/p' | sort > offered
sort called | diff offered -
