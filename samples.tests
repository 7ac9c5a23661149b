// A shape, and a writer of traces, for all the tests.

pub data Command { opcode: u8, submit: u16, complete: u16 }

pub fn Command.bytes(self) -> List<u8> {
  concat([[@opcode], @submit.le_bytes(), @complete.le_bytes()])
}

pub fn fixed_trace(record_size: u16, records: [List<u8>]) -> List<u8> {
  concat(["CTRC", [1, 0], record_size.le_bytes(), records.join([])])
}

pub fn prefixed_trace(records: [List<u8>], version: u16 = 2) -> List<u8> {
  var trace = concat(["CTRC", version.le_bytes(), [0, 0]])
  for record in records {
    trace.put_le16(u16(record.size))
    trace.extend(record)
  }

  trace
}
