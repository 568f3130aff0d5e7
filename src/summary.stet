// The figures in a digest. Each is worked out from the merged timeline.
import ./frame { Frame, Mode }

pub data Range { low: Int, high: Int }

pub fn range_of(readings: [Int]) -> Range? {
  claim (result is none) == readings.is_empty()
  claim if result is some(range) {
    readings.has(range.low)
      and readings.has(range.high)
      and every reading in readings { range.low <= reading <= range.high }
  }

  Range { low: try readings.min(), high: try readings.max() }
}

// `lost` counts the frames that no station received intact. `restarts` counts the times that the
// frame counter didn't go up, across which the losses can't be known.
pub data Gaps { lost: Int = 0, restarts: Int = 0 }

pub fn gaps_in(frames: [Frame]) -> Gaps {
  // Unless the counter restarted, each frame from the first to the last was either heard or lost.
  claim if not frames.is_empty() and result.restarts == 0 {
    frames.size + result.lost == Int(frames[frames.size - 1].counter) - frames[0].counter + 1
  }

  // Either way, the lost frames are the counters skipped between neighbors.
  claim result.lost
    == range_list(1, frames.size).sum(i => max(frames[i].counter - frames[i - 1].counter - 1, 0))
  claim result.restarts
    == range_list(1, frames.size).count(i => frames[i].counter <= frames[i - 1].counter)

  var gaps = Gaps {}
  for i in 1..frames.size {
    step = Int(frames[i].counter) - frames[i - 1].counter
    if step > 0 { gaps.lost += step - 1 } else { gaps.restarts += 1 }
  }

  gaps
}

// A run of frames in one mode, with the times of its first and last.
pub data ModePeriod { mode: Mode, first_time: u32, last_time: u32 }

pub fn mode_history(frames: [Frame]) -> List<ModePeriod> {
  // There's a period for each run of frames in one mode, in order, from its first frame to its
  // last.
  claim result.size == run_starts(frames, frames.size).size
  claim every k in 0..result.size { is_period_of_run(result[k], frames, k, frames.size) }

  // No mode that was heard is left out, and no change of mode is made up.
  claim every heard in frames {
    any period in result { period.mode == heard.mode }
  }

  claim every k in 1..result.size { result[k - 1].mode != result[k].mode }

  var periods = List<ModePeriod>()
  for at, heard in frames {
    invariant periods.size == run_starts(frames, at).size
    invariant if at > 0 {
      periods.size > 0 and periods[periods.size - 1].mode == frames[at - 1].mode
    }

    invariant every k in 0..periods.size { is_period_of_run(periods[k], frames, k, at) }

    if periods.last()?.mode == heard.mode {
      periods[periods.size - 1].last_time = heard.time
    } else {
      periods.push(ModePeriod { mode: heard.mode, first_time: heard.time, last_time: heard.time })
    }
  }

  periods
}

// The positions before `end` at which a run of one mode begins.
spec fn run_starts(frames: [Frame], end: Int) -> [Int] {
  range_list(0, end).filter(i => i == 0 or frames.get(i)?.mode != frames.get(i - 1)?.mode)
}

// `period` describes run number `k` of the frames before `end`.
spec fn is_period_of_run(period: ModePeriod, frames: [Frame], k: Int, end: Int) -> Bool {
  starts = run_starts(frames, end)
  next_start = starts.get(k + 1) else end
  starts.get(k) is some(start)
    and frames.get(start)?.mode == period.mode
    and frames.get(start)?.time == period.first_time
    and frames.get(next_start - 1)?.time == period.last_time
}
