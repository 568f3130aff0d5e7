// The beacon frame's binary format. Numbers are big-endian.
//
//   offset  size  field
//        0     4  header: the sync marker, 1A CF FC 1D
//        4     4  header: the frame counter
//        8     4  spacecraft time
//       12     1  mode
//       13     1  status flags
//       14     2  battery
//       16     2  temperature
//       18     4  CRC-32 of the 18 bytes before it
import crc
import time { Timestamp }

pub const frame_size = 22
const checksum_offset = 18
const sync_marker: u32 = 0x1acf_fc1d
pub const first_byte = u8(sync_marker >> 24)

// Any byte is a mode, so that a mode this tool has no name for can't hide a safe-mode entry.
pub type Mode = u8

pub const safe_mode: Mode = 4

pub fn mode_name(mode: Mode) -> Text {
  match mode {
    0 => "boot"
    1 => "nominal"
    2 => "payload"
    3 => "detumble"
    frame.safe_mode => "safe"
    else => "mode {mode}"
  }
}

// The status flags, from the lowest bit up.
const flag_names: [Str] = [
  "low battery",
  "too hot",
  "too cold",
  "watchdog reset",
  "attitude lost",
  "memory error",
  "radio fault",
  "payload fault",
]

fn names_of_flags(flags: u8) -> List<Text> {
  var names = List<Text>()
  for bit, name in flag_names {
    if ((flags >> bit) & 1) == 1 { names.push(name) }
  }

  names
}

pub fn flags_text(flags: u8) -> Text {
  names = if flags == 0 { "none" } else { names_of_flags(flags).join(", ") }
  "{names} (0x{flags.hex(2)})"
}

pub fn time_text(time: u32) -> Text { Timestamp.of(Moment.from_seconds(time)).text() }

pub data Frame {
  time: u32,     // seconds since 1970 in UTC, by the spacecraft's clock
  counter: u32,  // goes up by one for each frame that the spacecraft sends
  mode: Mode,
  flags: u8,
  battery_millivolts: u16,
  temperature_tenths: i16,  // tenths of a degree Celsius
}

// Frames compare field by field, so first by time and then by counter.
pub Frame is Ordered

pub fn encode(frame: Frame) -> List<u8> {
  claim result.size == frame_size

  var bytes = List<u8>()
  bytes.put_be32(sync_marker)
  bytes.put_be32(frame.counter)
  bytes.put_be32(frame.time)
  bytes.push(frame.mode)
  bytes.push(frame.flags)
  bytes.put_be16(frame.battery_millivolts)
  bytes.put_be16(u16.wrap(frame.temperature_tenths))
  bytes.put_be32(crc.crc32(0, bytes))
  bytes
}

// Returns none unless `bytes` are exactly one frame, with the right marker and checksum.
pub fn decode(bytes: [u8]) -> Frame? {
  claim if result is some(frame) { encode(frame) == bytes }
  claim (result is not none)
    == (bytes.size == 22
      and bytes.be32(0) == 0x1acf_fc1d
      and bytes.be32(18) == crc.crc32(0, bytes[..18]))

  if bytes.size != frame_size or bytes.be32(0) != sync_marker { return none }
  if bytes.be32(checksum_offset) != crc.crc32(0, bytes[..checksum_offset]) { return none }

  Frame {
    counter: try bytes.be32(4),
    time: try bytes.be32(8),
    mode: bytes[12],
    flags: bytes[13],
    battery_millivolts: try bytes.be16(14),
    temperature_tenths: i16.wrap(try bytes.be16(16)),
  }
}

// No good frame is refused or misread.
pub proof fn every_frame_decodes(frame: Frame) { claim decode(encode(frame)) == frame }
