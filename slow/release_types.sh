#!/bin/sh
# Runs test/release_calls.sh with other shapes, groups and sources of a report, since a release
# proves the package's generic code again for its user's types. Start it in the package's folder.
set -e

with_each_source() {
  whole='tracelat.analyze(io.read_stdin(), kind_of, latency_of)'
  chunked='tracelat.analyze_chunks(io.read_stdin_chunk, kind_of, latency_of)'
  for report in "$whole" "$chunked" "tracelat.pool([$whole, $chunked])"; do
    test/release_calls.sh "$1" "$report"
  done
}

# A bare number, with groups that are texts.
with_each_source 'import io
import perf/tracelat

type Command = u64

fn kind_of(command: Command) -> Text { if command < 1000 { "quick" } else { "slow" } }

fn latency_of(command: Command) -> u64? { command }'

# Every kind of field, with groups that are tuples.
with_each_source 'import io
import perf/tracelat

type Depth = u16 where it < 1024
data Queue { id: u8, depth: Depth }
data Command { queue: Queue, reserved: [u8; 3], drift: Int, heat: i16, lane: u32, ticks: u64 }

Queue is tracelat.Shape { may build }
Command is tracelat.Shape { may build; drift as 3, ticks as 5 }

fn kind_of(command: Command) -> (u8, u32) { (command.queue.id, command.lane) }

fn latency_of(command: Command) -> u64? { command.ticks }'

# An array, with groups that are records, and a latency that comes from the clock.
with_each_source 'import io
import perf/tracelat

type Command = [u16; 2]
data Kind { opcode: u16, name: Text }

fn kind_of(command: Command) -> Kind { Kind { opcode: command[0], name: "queue {command[1]}" } }

fn latency_of(_command: Command) -> u64? { u64.of(Clock.now().ms()) }'
