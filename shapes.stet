// Decodes one record's bytes against a shape, which is a type whose fields each have a width.

import type_parts { Array, Refused }
import ./problems { Problem }

// A type that can be read from a fixed number of bytes. A record is one if all its fields are. They
// come in the order that they're declared, with no padding, and numbers are little-endian.
pub trait Shape: Owned builds {
  // A field's width in bytes, where that's less than its type's, as in `submit as 6`.
  note Int

  const width: Size
  const min_width: Size = Self.width

  // Returns none if the bytes hold a value that the type doesn't allow.
  load(bytes: [u8]) -> Self? uses nothing
    require bytes.size == Self.width or Self.min_width <= bytes.size < Self.width

  else "A trace's fields can be integers, arrays of them, or records of those."
}

// Decodes a record, without its length prefix. Whatever follows the shape's fields is skipped.
pub fn decode_record<R: Shape>(bytes: [u8]) -> R fails Problem {
  claim (fails :too_short(_, _)) == (bytes.size < R.width)
  claim if fails :too_short(length, needed) { length == bytes.size and needed == R.width }

  if bytes.size < R.width { fail :too_short(bytes.size, R.width) }
  R.load(bytes[..R.width]) else fail :invalid_value
}

// Appending fields to a record that holds the whole shape changes neither what it decodes to nor
// whether it's refused.
pub proof fn appended_fields_are_skipped<R: Shape>(original: [u8], extended: [u8]) {
  require original.size >= R.width, extended.starts_with(original)

  claim identical(
    some(decode_record<R>(extended)) catch _ { none },
    some(decode_record<R>(original)) catch _ { none },
  )
}

every record of Shape is Shape {
  width = record_width<Self>()

  // This is the default, but a line could replace that and still get this load.
  min_width = record_width<Self>()

  fn load(bytes: [u8]) -> Self? {
    var end = 0
    (Self {
      for part<F> => {
        start = end
        end += part.note else F.width
        try F.load(bytes[start..end])
      }
    }) catch _ {
      none
    }
  }
}

// This runs as the user's program is built, so a width that can't work stops the build.
fn record_width<R: record of Shape>() -> Size fails Refused {
  var total = 0
  for part<F> in R {
    width = part.note else F.width
    if not F.min_width <= width <= F.width {
      allowed = if F.min_width == F.width { "{F.width}" } else { "{F.min_width} to {F.width}" }
      message = "The width of {part.name} is given as {width}, but its type takes {allowed} bytes."
      fail Refused { message, at: part.place }
    }

    total += width
  }

  total
}

// A refined or distinct type is stored as the type beneath it.
every wrapper of Shape is Shape {
  width = inner_widths<Self>().1
  min_width = inner_widths<Self>().0

  fn load(bytes: [u8]) -> Self? {
    (Self { for _<F> => try F.load(bytes) }) catch _ { none }
  }
}

fn inner_widths<W: wrapper of Shape>() -> (Size, Size) {
  var widths: (Size, Size) = (0, 0)
  for _<F> in W { widths = (F.min_width, F.width) }
  widths
}

Array<T: Shape + Copy, n> is Shape {
  width = array_width<T, n>()

  fn load(bytes: [u8]) -> [T; n]? {
    var items = [try T.load(bytes[..T.width]); n]
    for i in 1..n { items[i] = try T.load(bytes[i * T.width..(i + 1) * T.width]) }
    items
  }
}

fn array_width<T: Shape, n>() -> Size fails Refused {
  if n == 0 {
    fail Refused { message: "An array in a shape needs at least one item." }
  }

  n * T.width
}

u8 is Shape {
  width = 1

  fn load(bytes: [u8]) -> u8? {
    claim result is some(value) and value == little_endian(bytes)

    bytes[0]
  }
}

u16 is Shape {
  width = 2
  min_width = 1

  fn load(bytes: [u8]) -> u16? {
    claim result is some(value) and value == little_endian(bytes)

    u16(bytes.load_le64_padded())
  }
}

u32 is Shape {
  width = 4
  min_width = 1

  fn load(bytes: [u8]) -> u32? {
    claim result is some(value) and value == little_endian(bytes)

    u32(bytes.load_le64_padded())
  }
}

u64 is Shape {
  width = 8
  min_width = 1

  fn load(bytes: [u8]) -> u64? {
    claim result is some(value) and value == little_endian(bytes)

    bytes.load_le64_padded()
  }
}

i8 is Shape {
  width = 1

  fn load(bytes: [u8]) -> i8? {
    claim result is some(value) and value == twos_complement(bytes)

    i8(load_signed(bytes))
  }
}

i16 is Shape {
  width = 2
  min_width = 1

  fn load(bytes: [u8]) -> i16? {
    claim result is some(value) and value == twos_complement(bytes)

    i16(load_signed(bytes))
  }
}

i32 is Shape {
  width = 4
  min_width = 1

  fn load(bytes: [u8]) -> i32? {
    claim result is some(value) and value == twos_complement(bytes)

    i32(load_signed(bytes))
  }
}

Int is Shape {
  width = 8
  min_width = 1

  fn load(bytes: [u8]) -> Int? {
    claim result is some(value) and value == twos_complement(bytes)

    load_signed(bytes)
  }
}

// Reads two's complement, with the sign in the top bit of the last byte.
fn load_signed(bytes: [u8]) -> Int {
  require 1 <= bytes.size <= 8

  claim result == twos_complement(bytes)

  spare_bits = 64 - 8 * bytes.size
  Int.wrap(bytes.load_le64_padded() <<% spare_bits) >> spare_bits
}

// The last byte counts as negative from 128 up.
pub spec fn twos_complement(bytes: [u8]) -> Int {
  is_negative = bytes.last() is some(top) and top >= 128
  little_endian(bytes) - if is_negative { pow256(bytes.size) } else { 0 }
}
