// This file is only here for its proofs. Generic code is proved for the types that it's given, so
// these are shapes to give it.

import ./shapes { Shape, decode_record, twos_complement }

pub data Command { opcode: u8, queue: u16, submit: u64, complete: u64 }

Command is Shape { submit as 6, complete as 6 }

type Depth = u16 where it < 1024

// This has each other kind of field.
pub data Detailed { command: Command, depth: Depth, drift: Int, reserved: [u8; 2] }

Detailed is Shape { drift as 3 }

pub proof fn commands_skip_appended_fields(original: [u8], extended: [u8]) {
  require original.size >= 15, extended.starts_with(original)

  claim decode_record<Command>(extended) == decode_record<Command>(original)
  claim if original.size >= 22 and decode_record<Detailed>(original) returns detailed {
    decode_record<Detailed>(extended) == detailed
  }
}

pub proof fn each_field_is_its_own_bytes(bytes: [u8]) {
  require bytes.size >= 15

  claim decode_record<Command>(bytes) returns command
    and command.opcode == bytes[0]
    and command.queue == little_endian(bytes[1..3])
    and command.submit == little_endian(bytes[3..9])
    and command.complete == little_endian(bytes[9..15])
}

pub proof fn each_kind_of_field_is_its_own_bytes(bytes: [u8]) {
  require bytes.size >= 22

  claim (decode_record<Detailed>(bytes) succeeds) == (little_endian(bytes[15..17]) < 1024)
  claim if decode_record<Detailed>(bytes) returns detailed {
    detailed.command == decode_record<Command>(bytes)
      and detailed.depth == little_endian(bytes[15..17])
      and detailed.drift == twos_complement(bytes[17..20])
      and detailed.reserved[0] == bytes[20]
      and detailed.reserved[1] == bytes[21]
  }
}

// An array's first item is loaded apart from the rest, so this has more than one after it.
pub proof fn each_item_is_its_own_bytes(bytes: [u8]) {
  require bytes.size >= 6

  claim (decode_record<[Depth; 3]>(bytes) succeeds)
    == every at in 0..3 { little_endian(bytes[2 * at..2 * at + 2]) < 1024 }
  claim if decode_record<[Depth; 3]>(bytes) returns depths {
    every at in 0..3 { depths[at] == little_endian(bytes[2 * at..2 * at + 2]) }
  }
}
