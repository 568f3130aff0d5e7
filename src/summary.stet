// The figures in a digest. Each is worked out from the merged timeline.
import ./frame { Frame, Mode }

pub data Range { low: Int, high: Int }

pub fn range_of(readings: [Int]) -> Range? {
  claim (result is none) == readings.is_empty()
  claim if result is some(range) {
    readings.has(range.low)
      and readings.has(range.high)
      and every reading in readings { range.low <= reading <= range.high }
  }

  Range { low: try readings.min(), high: try readings.max() }
}

// `lost` counts the frames that no station received intact. `restarts` counts the times that the
// frame counter didn't go up, across which the losses can't be known.
pub data Gaps { lost: Int = 0, restarts: Int = 0 }

pub fn gaps_in(frames: [Frame]) -> Gaps {
  // Unless the counter restarted, each frame from the first to the last was either heard or lost.
  claim if not frames.is_empty() and result.restarts == 0 {
    frames.size + result.lost == Int(frames[frames.size - 1].counter) - frames[0].counter + 1
  }

  var gaps = Gaps {}
  for i in 1..frames.size {
    step = Int(frames[i].counter) - frames[i - 1].counter
    if step > 0 { gaps.lost += step - 1 } else { gaps.restarts += 1 }
  }

  gaps
}

// A run of frames in one mode, with the times of its first and last.
pub data ModePeriod { mode: Mode, first_time: u32, last_time: u32 }

pub fn mode_history(frames: [Frame]) -> List<ModePeriod> {
  var periods = List<ModePeriod>()
  for heard in frames {
    if periods.last()?.mode == heard.mode {
      periods[periods.size - 1].last_time = heard.time
    } else {
      periods.push(ModePeriod { mode: heard.mode, first_time: heard.time, last_time: heard.time })
    }
  }

  periods
}
