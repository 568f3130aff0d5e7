// Reads a ground station's capture file, which holds frames back to back.
import ./frame { Frame, frame_size }

pub data Capture {
  station: Text,
  frames: List<Frame>,  // the valid ones, in the order that they were received
  damaged_count: Int,
}

// After damage, the search moves on a byte at a time, so that a frame that was cut short doesn't
// take the next ones with it. The damage may have hit a sync marker, so damaged frames are counted
// by the room that they take up, and part of a frame counts as one.
pub fn read(station: Str, bytes: [u8]) -> Capture {
  // Every frame that's used stands in the file, with its checksum intact.
  claim every found in result.frames { is_in_file(found, bytes) }

  // No byte is passed over without being counted.
  claim (result.frames.size + result.damaged_count) * frame_size >= bytes.size

  var frames = List<Frame>(), damaged_count = 0
  var at = 0, counted_to = 0
  while at < bytes.size {
    if frame_at(bytes, at) is some(found) {
      frames.push(found)
      at += frame_size
      counted_to = at
    } else {
      if at >= counted_to {
        damaged_count += 1
        counted_to = at + frame_size
      }

      at += 1
    }
  }

  Capture { station, frames, damaged_count }
}

fn frame_at(bytes: [u8], at: Int) -> Frame? { frame.decode(try bytes.slice(at, at + frame_size)) }

spec fn is_in_file(found: Frame, bytes: [u8]) -> Bool {
  any at in 0..bytes.size {
    at + frame_size <= bytes.size and frame.decode(bytes[at..at + frame_size]) == found
  }
}
