import codec

// These bytes were made with Python's struct and zlib.
const known_hex = "1acffc1d000001026b3ed58004811ce8ff8361cab575"

test "a frame has the documented layout" {
  bytes = codec.from_hex(known_hex) else panic("the sample is hex")
  frame = Frame {
    counter: 258,
    time: 1_799_280_000,
    mode: safe_mode,
    flags: 0x81,
    battery_millivolts: 7400,
    temperature_tenths: -125,
  }

  expect decode(bytes) == frame
  expect encode(frame) == bytes
}

test "a frame with any byte changed is refused" (frame: Frame, flipped_bits: u8) {
  var bytes = encode(frame)
  bytes[each(0..frame_size)] ^= flipped_bits
  expect (decode(bytes) is none) == (flipped_bits != 0)
}

test "a frame that is too short or too long is refused" (frame: Frame) {
  bytes = encode(frame)
  expect decode(bytes[..each(0..frame_size)]) is none
  expect decode(bytes + [0]) is none
}

// These two tables are the ones in README.md.
test mode_name {
  0   => "boot"
  1   => "nominal"
  2   => "payload"
  3   => "detumble"
  4   => "safe"
  5   => "mode 5"
  200 => "mode 200"
}

test names_of_flags {
  0x00 => []
  0x01 => ["low battery"]
  0x02 => ["too hot"]
  0x04 => ["too cold"]
  0x08 => ["watchdog reset"]
  0x10 => ["attitude lost"]
  0x20 => ["memory error"]
  0x40 => ["radio fault"]
  0x80 => ["payload fault"]
}

expect mode_name(safe_mode) == "safe"
expect names_of_flags(0x89) == ["low battery", "watchdog reset", "payload fault"]
expect names_of_flags(0xff).size == 8
expect time_text(0) == "1970-01-01T00:00:00Z"
expect time_text(0xffff_ffff) == "2106-02-07T06:28:15Z"
