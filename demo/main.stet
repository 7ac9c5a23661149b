// Reads a trace from standard input, and prints the latencies of reads, writes and flushes.
import io
import tracelat

data Command { opcode: u8, queue: u16, submit: u64, complete: u64 }

// A field is as wide as its type unless it's given a width here, in bytes.
Command is tracelat.Shape {
  may build
  submit as 6, complete as 6
}

type Kind = read | write | flush | other

table kind_of(opcode: u8) -> Kind {
  0    => :flush
  1    => :write
  2    => :read
  else => :other
}

fn main() {
  report = tracelat.analyze_chunks(
    io.read_stdin_chunk,
    group_of: (command: Command) => kind_of(command.opcode),
    latency_of: command => command.complete.checked_sub(command.submit),
  )

  Console.print(report.summary().trim_end())
}
