// Puts the frames of many passes on one timeline, and finds the spacecraft's stays in safe mode.
import ./frame { Frame, safe_mode }

const hour = 3600
const day = 86_400

pub data Track {
  frames: List<Frame> = [],    // in order of time and then counter, each once
  breaks: Set<Frame> = Set(),  // the frames that a break follows
}

pub fn Track.add(edit self, heard: [Frame]) {
  @frames.extend(heard)
  @frames.sort()
  @frames.dedup()
}

pub fn Track.add_break(edit self) {
  if @frames.last() is some(latest) { @breaks.add(latest) }
}

pub fn are_within_an_hour(earlier: Frame, later: Frame) -> Bool {
  Int(later.time) - earlier.time <= hour
}

// Returns the frame before the one at `at`, if the two are joined.
pub fn Track.joined_before(self, at: Int) -> Frame? {
  require 0 <= at < @frames.size

  (earlier, later) = (try @frames.get(at - 1), @frames[at])
  is_near = are_within_an_hour(earlier, later)
    or (Int(later.time) - earlier.time <= day and later.counter > earlier.counter)
  if is_near and not @breaks.has(earlier) { earlier } else { none }
}

// The positions of a stay's first and last frames.
pub data Stay { first: Size, last: Size }

// Returns each whole series of joined frames in safe mode, oldest first.
pub fn Track.stays(self) -> List<Stay> {
  var stays = List<Stay>()
  for at, heard in @frames {
    if heard.mode != safe_mode { continue }
    if @joined_before(at)?.mode == safe_mode {
      stays[stays.size - 1].last = at
    } else {
      stays.push(Stay { first: at, last: at })
    }
  }

  stays
}

// Whether the stay holds one of these frames or lies next to one, joined or not.
pub fn Track.is_near(self, stay: Stay, heard: Set<Frame>) -> Bool {
  (from, to) = (max(stay.first - 1, 0), min(stay.last + 2, @frames.size))
  @frames[from..to].any(nearby => heard.has(nearby))
}
