// Merges what the stations heard into one timeline, and finds what happened in it.
import ./capture { Capture }
import ./clock_reset { ClockReset, is_after }
import ./frame { Frame, Mode, safe_mode }

// Returns each frame that any station heard, once, in order of time and then counter, but with
// those from after a clock reset last. That isn't always the order sent (see the limits in
// README.md).
pub fn merge(captures: [Capture]) -> List<Frame> {
  claim every capture in captures {
    every heard in capture.frames { result.has(heard) }
  }

  claim every kept in result {
    any capture in captures { capture.frames.has(kept) }
  }

  spec found = clock_reset.find(captures)
  claim every i in 1..result.size { place_of(result[i - 1], found) < place_of(result[i], found) }

  // Frames from after a reset come last. Otherwise the order is by time and then by counter,
  // however Frame's fields are arranged.
  claim every i in 1..result.size {
    (earlier, later) = (result[i - 1], result[i])
    if is_after(earlier, found) == is_after(later, found) {
      earlier.time < later.time or (earlier.time == later.time and earlier.counter <= later.counter)
    } else {
      is_after(later, found)
    }
  }

  reset = clock_reset.find(captures)
  var frames = captures.flat_map(capture => capture.frames)

  // With no reset the two sorts agree, and the plain one is faster.
  if reset is none { frames.sort() } else { frames.sort_by(heard => place_of(heard, reset)) }
  frames.dedup()
  frames
}

// The timeline has its frames in the order of their places.
pub fn place_of(heard: Frame, reset: ClockReset?) -> (Bool, Frame) {
  (is_after(heard, reset), heard)
}

// What identifies an entry into safe mode. `mode_before` is none if it isn't known: nothing was
// heard before the entry, or a history's frame before it is over an hour earlier or behind a break.
pub data EntryId { time: u32, mode_before: Mode? }

pub data SafeEntry { id: EntryId, flags: u8 }

// Pass this the merged timeline. A station that missed some frames would give the same entry
// another time or another mode before it, if its capture were searched alone.
pub fn safe_entries(frames: [Frame]) -> List<SafeEntry> {
  // Every entry is found.
  claim every i in 0..frames.size {
    if enters_safe_mode(frames, i) {
      any entry in result { entry.id == id_at(frames, i) }
    }
  }

  // None is made up, and each has the flags of its first frame in safe mode.
  claim every entry in result {
    any i in 0..frames.size {
      enters_safe_mode(frames, i)
        and entry.id == id_at(frames, i)
        and entry.flags == frames[i].flags
    }
  }

  // None is found twice.
  claim every j in 0..result.size {
    every i in 0..j { result[i].id != result[j].id }
  }

  // Safe mode is never heard without an alert.
  claim if frames.any(heard => heard.mode == safe_mode) { not result.is_empty() }

  var entries = List<SafeEntry>(), seen = Set<EntryId>(), mode_before: Mode? = none
  for at, heard in frames {
    invariant mode_before == if at == 0 { none } else { frames[at - 1].mode }
    invariant every id in seen {
      any entry in entries { entry.id == id }
    }

    invariant every entry in entries { seen.has(entry.id) }
    invariant every i in 0..at {
      if enters_safe_mode(frames, i) { seen.has(id_at(frames, i)) }
    }

    id = EntryId { time: heard.time, mode_before }
    if heard.mode == safe_mode and mode_before != safe_mode and not seen.has(id) {
      seen.add(id)
      entries.push(SafeEntry { id, flags: heard.flags })
    }

    mode_before = heard.mode
  }

  entries
}

spec fn enters_safe_mode(frames: [Frame], i: Int) -> Bool {
  frames[i].mode == safe_mode and (i == 0 or frames[i - 1].mode != safe_mode)
}

spec fn id_at(frames: [Frame], i: Int) -> EntryId {
  EntryId { time: frames[i].time, mode_before: if i == 0 { none } else { frames[i - 1].mode } }
}
