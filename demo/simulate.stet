// Stands in for the firmware simulator, by writing a made-up trace to standard output.
import cli
import io
import random

// Writes a trace of storage commands.
data Options {
  commands: Size = 100_000,  // how many to write
  format: Version = 3,       // the trace's version: 1 has no length prefixes, and 3 appends fields
  seed: u32 = 1,             // each gives a different trace
  read_delay: u16 = 0,       // ticks to add to each read, as slower firmware might
}

type Version = u16 where 1 <= it <= 3

Options is cli.Cli

const base_size = 15

fn main() -> u8 {
  options = cli.read<Options>("simulate") catch e { return cli.report(e) }
  var out = concat(["CTRC"]), rng = random.new(options.seed), now: u64 = 0
  out.put_le16(options.format)
  out.put_le16(if options.format == 1 { base_size } else { 0 })
  for index in 0..options.commands {
    now += u64(rng.between(50, 500))
    (opcode, latency) = next_command(edit rng, options.read_delay)

    // Now and then, a bug in the firmware completes a command before it's submitted.
    complete = if index % 1_000_000 == 41_999 { now - 1 } else { now + u64(latency) }
    put_record(edit out, options.format, opcode, u16(index % 8), now, complete)
    if out.size >= 1 << 16 {
      io.write_stdout(out)
      out.clear()
    }
  }

  io.write_stdout(out)
  0
}

// Returns an opcode and a latency. One command in 200 waits for garbage collection.
fn next_command(edit rng: random.Rng, read_delay: u16) -> (u8, Int) {
  stall = if rng.below(200) == 0 { rng.between(20_000, 90_000) } else { 0 }
  match rng.below(100) {
    0..=69 => (2, stall + read_delay + rng.between(600, 1000))
    70..=97 => (1, stall + rng.between(1500, 4000))
    else => (0, stall + rng.between(8000, 30_000))
  }
}

fn put_record(
  edit out: List<u8>,
  version: Version,
  opcode: u8,
  queue: u16,
  submit: u64,
  complete: u64,
) {
  // Version 3 appends a block address to reads and writes.
  has_address = version >= 3 and opcode != 0
  if version >= 2 {
    out.put_le16(if has_address { base_size + 8 } else { base_size })
  }

  out.push(opcode)
  out.put_le16(queue)
  out.extend(submit.le_bytes()[..6])
  out.extend(complete.le_bytes()[..6])
  if has_address { out.put_le64(submit * 8) }
}
