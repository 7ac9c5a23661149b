data MixedWidths { opcode: u8, queue: u16, submit: u64, complete: u64 }
MixedWidths is Shape { submit as 6, complete as 3 }

const mixed_bytes: [u8] = [2, 0x34, 0x12, 1, 2, 3, 4, 5, 6, 0xff, 0xfe, 0xfd]

const mixed_widths = MixedWidths {
  opcode: 2,
  queue: 0x1234,
  submit: 0x0605_0403_0201,
  complete: 0xfd_feff,
}

test "fields are read in order, each at its declared width" {
  expect decode_record<MixedWidths>(mixed_bytes) == mixed_widths
}

test "trailing fields are skipped" (extra: [u8]) {
  expect decode_record<MixedWidths>(concat([mixed_bytes, extra])) == mixed_widths
}

test "a record that ends before the shape does is refused" {
  length = each(0..12)
  expect decode_record<MixedWidths>(mixed_bytes[..length]) fails :too_short(
    length: found,
    needed: 12,
  ) and found == length
}

data Unsigned { a: u8, b: u16, c: u32, d: u64 }
data Signed { a: i8, b: i16, c: i32, d: Int }

test "a field with no declared width has its type's" (value: Unsigned) {
  bytes = concat([[value.a], value.b.le_bytes(), value.c.le_bytes(), value.d.le_bytes()])
  expect decode_record<Unsigned>(bytes) == value
}

test "signed fields are two's complement" (value: Signed) {
  bytes = concat([
    [u8.wrap(value.a)],
    u16.wrap(value.b).le_bytes(),
    u32.wrap(value.c).le_bytes(),
    u64.wrap(value.d).le_bytes(),
  ])

  expect decode_record<Signed>(bytes) == value
}

data Drift { ticks: Int }
Drift is Shape { ticks as 3 }

test "a narrow signed field keeps its sign" {
  expect decode_record<Drift>([0xff, 0xff, 0xff]).ticks == -1
  expect decode_record<Drift>([0, 0, 0x80]).ticks == -8_388_608
  expect decode_record<Drift>([0xff, 0xff, 0x7f, 0xff]).ticks == 8_388_607
}

// These have a field for each width that its type can be given.
data EveryU16 { a: u16, b: u16 }
data EveryI16 { a: i16, b: i16 }
data EveryU32 { a: u32, b: u32, c: u32, d: u32 }
data EveryI32 { a: i32, b: i32, c: i32, d: i32 }
data EveryU64 { a: u64, b: u64, c: u64, d: u64, e: u64, f: u64, g: u64, h: u64 }
data EveryInt { a: Int, b: Int, c: Int, d: Int, e: Int, f: Int, g: Int, h: Int }

EveryU16 is Shape { a as 1, b as 2 }
EveryI16 is Shape { a as 1, b as 2 }
EveryU32 is Shape { a as 1, b as 2, c as 3, d as 4 }
EveryI32 is Shape { a as 1, b as 2, c as 3, d as 4 }

EveryU64 is Shape {
  a as 1, b as 2, c as 3, d as 4, e as 5, f as 6, g as 7, h as 8
}

EveryInt is Shape {
  a as 1, b as 2, c as 3, d as 4, e as 5, f as 6, g as 7, h as 8
}

// Reads fields of 1, 2, 3 and more bytes, by plain arithmetic.
fn plain_fields(bytes: [u8], count: Int, is_signed: Bool) -> List<i128> {
  var fields = List<i128>(), at = 0
  for width in 1..=count {
    var value: i128 = 0, scale: i128 = 1
    for byte in bytes[at..at + width] {
      value += scale * byte
      scale *= 256
    }

    fields.push(if is_signed and 2 * value >= scale { value - scale } else { value })
    at += width
  }

  fields
}

fn expect_every_width(bytes: [u8]) {
  s = decode_record<EveryU16>(bytes)
  expect plain_fields(bytes, 2, is_signed: false) == [s.a, s.b]
  t = decode_record<EveryI16>(bytes)
  expect plain_fields(bytes, 2, is_signed: true) == [t.a, t.b]
  u = decode_record<EveryU32>(bytes)
  expect plain_fields(bytes, 4, is_signed: false) == [u.a, u.b, u.c, u.d]
  i = decode_record<EveryI32>(bytes)
  expect plain_fields(bytes, 4, is_signed: true) == [i.a, i.b, i.c, i.d]
  v = decode_record<EveryU64>(bytes)
  expect plain_fields(bytes, 8, is_signed: false) == [v.a, v.b, v.c, v.d, v.e, v.f, v.g, v.h]
  n = decode_record<EveryInt>(bytes)
  expect plain_fields(bytes, 8, is_signed: true) == [n.a, n.b, n.c, n.d, n.e, n.f, n.g, n.h]
}

test "every type is read right at every width" (bytes: [u8; 36]) { expect_every_width(bytes) }

test "every type is read right at every width, on each side of the sign bit" {
  expect_every_width(List.filled(36, each(u8(0), 0x7f, 0x80, 0xff)))
}

data Extended { base: MixedWidths, reserved: [u8; 2], stages: [u16; 2] }

test "a shape can hold another shape, and arrays" {
  expect decode_record<Extended>(concat([mixed_bytes, [7, 8, 1, 1, 2, 0]]))
    == Extended { base: mixed_widths, reserved: [7, 8], stages: [257, 2] }
}

data Stage { ticks: u32 }
Stage is Shape { ticks as 3 }

test "each item of a long array has its own bytes" (bytes: [u8; 15]) {
  expect decode_record<[u8; 15]>(bytes) == bytes
  for at, stage in decode_record<[Stage; 5]>(bytes) {
    expect stage.ticks.le_bytes()[..3] == bytes[3 * at..3 * at + 3]
  }
}

type Queue = u32 where it < 300
data Checked { queue: Queue, others: [Queue; 1], submit: u8, complete: u8 } where submit <= complete
Checked is Shape { queue as 2 }

test "a value that breaks a where is refused" {
  expect decode_record<Checked>([43, 1, 0, 0, 0, 0, 5, 5]).queue == 299
  expect decode_record<Checked>([44, 1, 0, 0, 0, 0, 5, 5]) fails :invalid_value
  expect decode_record<Checked>([43, 1, 44, 1, 0, 0, 5, 5]) fails :invalid_value
  expect decode_record<Checked>([43, 1, 0, 0, 0, 0, 5, 4]) fails :invalid_value
}

test "an array is refused if any of its items breaks a where" {
  var bytes = List.filled(16, u8(0))
  expect decode_record<[Queue; 4]>(bytes) == [0; 4]
  bytes[4 * each(0..4) + 1] = 2
  expect decode_record<[Queue; 4]>(bytes) fails :invalid_value
}

type Skew = i32 where it >= -200
data Skewed { skew: Skew, steps: [i16; 2] }
Skewed is Shape { skew as 2 }

test "a sign is kept under a where, and in an array" {
  expect decode_record<Skewed>([0x38, 0xff, 0xfe, 0xff, 3, 0])
    == Skewed { skew: -200, steps: [-2, 3] }
  expect decode_record<Skewed>([0x37, 0xff, 0, 0, 0, 0]) fails :invalid_value
}

data Counted { blocks: Size }
Counted is Shape { blocks as 1 }

test "a field that's declared on Int is signed, even if it can't be negative" {
  expect decode_record<Counted>([127]).blocks == 127
  expect decode_record<Counted>([128]) fails :invalid_value
}

type Tick = distinct u64
data Annotated { opcode: u8, mark: u8 = 9, submit: Tick }

Annotated is Shape {
  skip mark
  submit as 2
}

test "a skipped field takes no bytes, and a distinct one takes those of the type beneath" {
  expect decode_record<Annotated>([1, 2, 3]) == Annotated { opcode: 1, mark: 9, submit: 0x0302 }
}
