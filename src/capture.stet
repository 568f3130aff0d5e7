// Reads a ground station's capture file, which holds frames back to back.
import crc
import ./frame { Frame, frame_size }

pub data Capture {
  station: Text,
  frames: List<Frame>,  // the valid ones, in the order that they were received
  damaged_count: Int,
  fingerprint: u64 = 0,  // a checksum of the whole file
}

// A frame is looked for wherever one could begin, even inside another, so that one that was cut
// short can't take the next with it. The damage may have hit a sync marker, so damaged frames are
// counted by the room that they take up, and part of a frame counts as one.
pub fn read(station: Str, bytes: [u8]) -> Capture {
  claim result.station == station and is_read_from(result, bytes)

  // No byte is passed over without being counted.
  claim (result.frames.size + result.damaged_count) * frame_size >= bytes.size

  // Damage is reported if there is any, and only then.
  claim (result.damaged_count == 0) == every at in 0..bytes.size { not is_stray(bytes, at) }

  var frames = List<Frame>(), damaged_count = 0
  var at = 0, counted_to = 0
  while at < bytes.size {
    invariant 0 <= at <= bytes.size
    invariant frames == frames_before(bytes, at)
    invariant damaged_count == damaged_before(bytes, at)
    invariant counted_to <= at + 21
    invariant at <= counted_to <= (frames.size + damaged_count) * frame_size

    // `counted_to` is the end of the last frame, valid or damaged, that has been counted.
    invariant if stray_run(bytes, at) > 0 {
      (counted_to - at + stray_run(bytes, at)) % 22 == 0
    } else {
      (at == 0 and counted_to == 0) or frame_starting_at(bytes, counted_to - 22) is not none
    }

    invariant every start in 0..at {
      if frame_starting_at(bytes, start) is not none { start + 22 <= counted_to }
    }

    invariant (damaged_count == 0) == every i in 0..at { not is_stray(bytes, i) }

    if frame_at(bytes, at) is some(found) {
      frames.push(found)
      counted_to = at + frame_size
      next = at + 1 + bytes[at + 1..counted_to].find_or_end(frame.first_byte)
      proof nothing_is_skipped(bytes, at, next)
      at = next
    } else {
      if at >= counted_to {
        damaged_count += 1
        counted_to = at + frame_size
      }

      at += 1
    }
  }

  Capture { station, frames, damaged_count, fingerprint: crc.crc64(0, bytes) }
}

fn frame_at(bytes: [u8], at: Int) -> Frame? { frame.decode(try bytes.slice(at, at + frame_size)) }

// The capture has exactly the file's valid frames, in order, and its count of damaged ones.
pub spec fn is_read_from(capture: Capture, bytes: [u8]) -> Bool {
  capture.frames == frames_before(bytes, bytes.size)
    and capture.damaged_count == damaged_before(bytes, bytes.size)
}

spec fn frames_before(bytes: [u8], end: Int) -> [Frame] {
  range_list(0, end).filter_map(at => frame_starting_at(bytes, at))
}

// In each stretch of stray bytes, the first counts as a damaged frame, and so does every 22nd
// after.
spec fn damaged_before(bytes: [u8], end: Int) -> Int {
  range_list(0, end).count(at => is_stray(bytes, at) and stray_run(bytes, at) % 22 == 0)
}

// How many stray bytes come directly before `end`.
spec fn stray_run(bytes: [u8], end: Int) -> Int {
  claim result >= 0

  if end > 0 and is_stray(bytes, end - 1) { stray_run(bytes, end - 1) + 1 } else { 0 }
}

// The byte is part of no valid frame.
spec fn is_stray(bytes: [u8], at: Int) -> Bool {
  every start in at - 21..=at { frame_starting_at(bytes, start) is none }
}

pub spec fn frame_starting_at(bytes: [u8], at: Int) -> Frame? {
  if 0 <= at and at + 22 <= bytes.size { frame.decode(bytes[at..at + 22]) } else { none }
}

// Inside a valid frame, there's nothing to find or count until a byte that could begin another.
proof fn nothing_is_skipped(bytes: [u8], start: Int, end: Int) {
  require frame_starting_at(bytes, start) is not none, start < end <= start + 22
  require every at in start + 1..end { bytes[at] != frame.first_byte }
  claim every at in start + 1..end { frame_starting_at(bytes, at) is none }
  claim frames_before(bytes, end) == frames_before(bytes, start + 1)
  claim damaged_before(bytes, end) == damaged_before(bytes, start)
  claim every at in start..end { not is_stray(bytes, at) }
  decreases end - start

  if end > start + 1 { nothing_is_skipped(bytes, start, end - 1) }
}
