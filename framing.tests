test "version 1 has records of the size in its header" {
  expect read_header(concat(["CTRC", [1, 0, 3, 1]])) == :fixed(259)
}

test "every later version has length prefixes, whatever its last two bytes are" (
  version: u16,
  reserved: u16,
) {
  if version < 2 { return }
  expect read_header(concat(["CTRC", version.le_bytes(), reserved.le_bytes()])) == :prefixed
}

test "a bad header is refused" {
  expect read_header(concat(["CTRC", [2, 0, 0, 0]])[..each(0..8)]) fails :cut_off
  expect read_header(concat(["CTRX", [2, 0, 0, 0]])) fails :not_a_trace
  expect read_header(concat(["CTRC", [0, 0, 9, 0]])) fails :version_zero
  expect read_header(concat(["CTRC", [1, 0, 0, 0]])) fails :record_size_zero
}

test "a fixed-size record is found once all of it is there" {
  expect Framing.fixed(3).first_record([1, 2]) is none
  expect Framing.fixed(3).first_record([1, 2, 3]) == Extent { start: 0, end: 3 }
}

test "a prefixed record ends at its declared length" {
  expect Framing.prefixed.first_record([u8(2), 0, 7][..each(0..=3)]) is none
  expect Framing.prefixed.first_record([2, 0, 7, 8, 9]) == Extent { start: 2, end: 4 }
  expect Framing.prefixed.first_record([0, 0]) == Extent { start: 2, end: 2 }
  expect Framing.prefixed.first_record(List.filled(65_537, u8(0xff)))?.end == 65_537
}
