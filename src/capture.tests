import ./samples { beacon, file_of, nominal, safe }

expect read("north", []) == Capture { station: "north", frames: [], damaged_count: 0 }

data Damage { offset: Offset, flipped_bits: FlippedBits }
type Offset = Int where 0 <= it < 22
type FlippedBits = u8 where it != 0

test "damaged frames are counted, and only the others are kept" (sent: List<(Frame, Damage?)>) {
  var file = List<u8>(), intact = List<Frame>()
  for (original, damage) in sent {
    var bytes = frame.encode(original)
    if damage is some(hit) { bytes[hit.offset] ^= hit.flipped_bits } else { intact.push(original) }
    file.append(bytes)
  }

  capture = read("north", file)
  expect capture.frames == intact
  expect capture.damaged_count == sent.size - intact.size
}

test "a frame that was cut short counts as damaged, and spoils no other" {
  part = copy frame.encode(beacon(1, nominal))[..each(1..frame_size)]
  capture = read("north", part + file_of([beacon(2, safe)]) + part)
  expect capture.frames == [beacon(2, safe)]
  expect capture.damaged_count == 2
}

test "a frame is found after any noise" (noise: List<u8>) {
  capture = read("north", noise + file_of([beacon(2, safe)]))
  expect capture.frames == [beacon(2, safe)]
  expect capture.damaged_count == noise.size.ceil_div(frame_size)
}

// One checksum in 256 ends with the byte that a sync marker begins with.
test "a frame that lost its last byte spoils no other, even if the next frame supplies that byte" {
  cut_short = List
      .filled_by(5000, n => beacon(n, nominal))
      .first_where(sent => frame.encode(sent)[21] == 0x1a)
    else panic("some checksum ends with 1A")
  entry = beacon(5000, safe)
  capture = read("north", copy frame.encode(cut_short)[..21] + file_of([entry]))
  expect capture.frames == [cut_short, entry]
  expect capture.damaged_count == 0
}
