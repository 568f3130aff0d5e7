// Finds where the spacecraft's clock was reset in a pass, and so where each frame belongs.
import ./capture { Capture }
import ./frame { Frame }

// A step back of up to this much is taken for a file that's out of order.
const max_seconds_back = 3600

// The times of two frames that a station heard one after the other.
pub data ClockReset { before: u32, after: u32 }

// A pass is taken to have at most one reset: the largest, and on a tie the one from the later time.
pub fn find(captures: [Capture]) -> ClockReset? {
  // The reset is one that a capture shows.
  claim if result is some(reset) {
    any capture in captures { shows(capture.frames, reset) }
  }

  // None is overlooked, and no other outranks it.
  claim every capture in captures {
    every i in 1..capture.frames.size {
      (before, after) = (capture.frames[i - 1].time, capture.frames[i].time)
      if before - after > 3600 {
        result is some(reset)
          and (before - after < reset.before - reset.after
            or (before - after == reset.before - reset.after and before <= reset.before))
      }
    }
  }

  resets = captures.flat_map(capture => resets_in(capture.frames))
  resets.max_by(reset => (Int(reset.before) - reset.after, reset.before))
}

fn resets_in(frames: [Frame]) -> List<ClockReset> {
  claim every reset in result { shows(frames, reset) }
  claim every i in 1..frames.size {
    step = ClockReset { before: frames[i - 1].time, after: frames[i].time }
    if step.before - step.after > 3600 { result.has(step) }
  }

  var resets = List<ClockReset>()
  for i in 1..frames.size {
    (before, after) = (frames[i - 1].time, frames[i].time)
    if Int(before) - after > max_seconds_back { resets.push(ClockReset { before, after }) }
  }

  resets
}

spec fn shows(frames: [Frame], reset: ClockReset) -> Bool {
  reset.before - reset.after > 3600 and any i in 1..frames.size {
    frames[i - 1].time == reset.before and frames[i].time == reset.after
  }
}

// A frame counts as sent after the reset if its time is strictly nearer to the time after it.
pub fn is_after(heard: Frame, reset: ClockReset?) -> Bool {
  claim if reset is none { not result }
  claim if reset is some(step) and step.after < step.before {
    result == (2 * heard.time < step.before + step.after)
  }

  reset is some(step)
    and (Int(heard.time) - step.after).abs() < (Int(heard.time) - step.before).abs()
}
