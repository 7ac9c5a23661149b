data Command { opcode: u8, queue: u16, submit: u64, complete: u64 }
Command is Shape { submit as 6, complete as 3 }

const command_bytes: [u8] = [2, 0x34, 0x12, 1, 2, 3, 4, 5, 6, 0xff, 0xfe, 0xfd]
const command = Command { opcode: 2, queue: 0x1234, submit: 0x0605_0403_0201, complete: 0xfd_feff }

test "fields are read in order, each at its declared width" {
  expect decode_record<Command>(command_bytes) == command
}

test "trailing fields are skipped" (extra: [u8]) {
  expect decode_record<Command>(concat([command_bytes, extra])) == command
}

test "a record that ends before the shape does is refused" {
  length = each(0..12)
  expect decode_record<Command>(command_bytes[..length]) fails :too_short(length: found, needed: 12)
    and found == length
}

data Unsigned { a: u8, b: u16, c: u32, d: u64 }
data Signed { a: i8, b: i16, c: i32, d: Int }

test "a field with no declared width has its type's" (value: Unsigned) {
  bytes = concat([[value.a], value.b.le_bytes(), value.c.le_bytes(), value.d.le_bytes()])
  expect decode_record<Unsigned>(bytes) == value
}

test "signed fields are two's complement" (value: Signed) {
  bytes = concat([
    [u8.wrap(value.a)],
    u16.wrap(value.b).le_bytes(),
    u32.wrap(value.c).le_bytes(),
    u64.wrap(value.d).le_bytes(),
  ])

  expect decode_record<Signed>(bytes) == value
}

data Drift { ticks: Int }
Drift is Shape { ticks as 3 }

test "a narrow signed field keeps its sign" {
  expect decode_record<Drift>([0xff, 0xff, 0xff]).ticks == -1
  expect decode_record<Drift>([0, 0, 0x80]).ticks == -8_388_608
  expect decode_record<Drift>([0xff, 0xff, 0x7f, 0xff]).ticks == 8_388_607
}

data Extended { base: Command, reserved: [u8; 2], stages: [u16; 2] }

test "a shape can hold another shape, and arrays" {
  expect decode_record<Extended>(concat([command_bytes, [7, 8, 1, 1, 2, 0]]))
    == Extended { base: command, reserved: [7, 8], stages: [257, 2] }
}

type Queue = u32 where it < 300
data Checked { queue: Queue, others: [Queue; 1], submit: u8, complete: u8 } where submit <= complete
Checked is Shape { queue as 2 }

test "a value that breaks a where is refused" {
  expect decode_record<Checked>([43, 1, 0, 0, 0, 0, 5, 5]).queue == 299
  expect decode_record<Checked>([44, 1, 0, 0, 0, 0, 5, 5]) fails :invalid_value
  expect decode_record<Checked>([43, 1, 44, 1, 0, 0, 5, 5]) fails :invalid_value
  expect decode_record<Checked>([43, 1, 0, 0, 0, 0, 5, 4]) fails :invalid_value
}
