// Puts the frames of many passes on one timeline, and finds the spacecraft's stays in safe mode.
import ./frame { Frame, safe_mode }

const hour = 3600
const day = 86_400

pub data Track {
  frames: List<Frame> = [],    // in order of time and then counter, each once
  breaks: Set<Frame> = Set(),  // the frames that a break follows
}

pub fn Track.add(edit self, heard: [Frame]) {
  claim every known: Frame {
    @frames.has(known) == ((old @frames).has(known) or heard.has(known))
  }

  claim every i in 1..@frames.size { @frames[i - 1] < @frames[i] }
  claim identical(@breaks, old @breaks)

  @frames.extend(heard)
  @frames.sort()
  @frames.dedup()
}

pub fn Track.add_break(edit self) {
  if @frames.last() is some(latest) { @breaks.add(latest) }
}

pub fn are_within_an_hour(earlier: Frame, later: Frame) -> Bool {
  Int(later.time) - earlier.time <= hour
}

// Returns the frame before the one at `at`, if the two are joined.
pub fn Track.joined_before(self, at: Int) -> Frame? {
  require 0 <= at < @frames.size
  claim result == if is_joined(self, at) { @frames[at - 1] } else { none }

  (earlier, later) = (try @frames.get(at - 1), @frames[at])
  is_near = are_within_an_hour(earlier, later)
    or (Int(later.time) - earlier.time <= day and later.counter > earlier.counter)
  if is_near and not @breaks.has(earlier) { earlier } else { none }
}

// The frame at `at` is joined to the one before it.
pub spec fn is_joined(track: Track, at: Int) -> Bool {
  if not (0 < at < track.frames.size) { return false }

  (earlier, later) = (track.frames[at - 1], track.frames[at])
  not track.breaks.has(earlier)
    and (later.time - earlier.time <= 3600
      or (later.time - earlier.time <= 86_400 and later.counter > earlier.counter))
}

// The positions of a stay's first and last frames.
pub data Stay { first: Size, last: Size }

// Returns each whole series of joined frames in safe mode, oldest first.
pub fn Track.stays(self) -> List<Stay> {
  claim every stay in result { is_stay(self, stay, @frames.size) }
  claim every j in 0..result.size {
    every i in 0..j { result[i].last < result[j].first }
  }

  claim every at in 0..@frames.size {
    if @frames[at].mode == 4 {
      any stay in result { stay.first <= at <= stay.last }
    }
  }

  var stays = List<Stay>()
  for at, heard in @frames {
    // Each stay so far is whole among the frames before `at`, and only the last can still grow.
    invariant every stay in stays { is_stay(self, stay, at) }
    invariant every j in 0..stays.size {
      every i in 0..j { stays[i].last < stays[j].first }
    }

    invariant if at > 0 and @frames[at - 1].mode == 4 {
      stays.size > 0 and stays[stays.size - 1].last == at - 1
    }

    if heard.mode != safe_mode { continue }
    if @joined_before(at)?.mode == safe_mode {
      stays[stays.size - 1].last = at
    } else {
      stays.push(Stay { first: at, last: at })
    }
  }

  stays
}

// Among the frames before `end`, it's a series of joined frames in safe mode that can't be longer.
pub spec fn is_stay(track: Track, stay: Stay, end: Int) -> Bool {
  stay.first <= stay.last < end <= track.frames.size
    and track.frames[stay.first].mode == 4
    and not goes_on_at(track, stay.first)
    and (every at in stay.first + 1..=stay.last { goes_on_at(track, at) })
    and (stay.last + 1 == end or not goes_on_at(track, stay.last + 1))
}

spec fn goes_on_at(track: Track, at: Int) -> Bool {
  is_joined(track, at) and track.frames[at - 1].mode == 4 and track.frames[at].mode == 4
}

// Whether the stay holds one of these frames or lies next to one, joined or not.
pub fn Track.is_near(self, stay: Stay, heard: Set<Frame>) -> Bool {
  require stay.first <= stay.last < @frames.size
  claim result == any at in 0..@frames.size {
    stay.first - 1 <= at <= stay.last + 1 and heard.has(@frames[at])
  }

  (from, to) = (max(stay.first - 1, 0), min(stay.last + 2, @frames.size))
  @frames[from..to].any(nearby => heard.has(nearby))
}
