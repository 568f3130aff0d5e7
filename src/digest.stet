// Words the digest of a pass.
import crc
import unicode
import ./capture { Capture }
import ./clock_reset { ClockReset, is_after }
import ./frame { Frame, flags_text, mode_name, safe_mode, time_text }
import ./letter { Letter }
import ./summary
import ./timeline { place_of }

type Volts = Decimal(3)
type Celsius = Decimal(1)

// What a history adds to a digest: the frame joined before the pass's first, and that frame's stay
// if it's in safe mode.
pub data BeforePass { last_heard: Frame, stay: EarlierStay? }

pub data EarlierStay { since: u32, outlasts_pass: Bool }

// `frames` is the captures' merged timeline, and `written` is when the last of them was written.
pub fn write(
  captures: [Capture],
  frames: [Frame],
  entry_count: Int,
  written: Moment,
  before: BeforePass? = none,
) -> Letter {
  claim result.key.starts_with("digest-")

  reset = clock_reset.find(captures)
  if frames.is_empty() {
    return Letter {
      key: key_of_files(captures, written),
      subject: "Pass digest: no valid frames",
      body: "No valid frame was received.\n\n{stations_section(captures, reset)}",
    }
  }

  (first, last) = (frames[0], frames[frames.size - 1])
  entries = entry_count.with_noun("safe-mode entry", "safe-mode entries")
  var sections: List<Text> = [
    "Pass from {time_text(first.time)} to {time_text(last.time)}, spacecraft time\n",
    readings_section(frames),
    frames_section(captures, frames, reset),
    stations_section(captures, reset),
    modes_section(frames),
  ]
  if before is some(known) { sections.push(before_section(known, frames)) }

  Letter {
    key: key_of(frames),
    subject: "Pass digest {time_text(first.time)}: {entries}, {outcome(last, before?.stay)}",
    body: sections.join("\n"),
  }
}

fn outcome(last: Frame, earlier: EarlierStay?) -> Text {
  if earlier is some(stay) {
    if stay.outlasts_pass { return "still safe since {time_text(stay.since)}" }
    if last.mode != safe_mode { return "recovered to {mode_name(last.mode)}" }
  }

  "last mode {mode_name(last.mode)}"
}

// A pass is known by its frames, whatever its files are called and whichever comes first. Sent
// logs hold keys made from the frames in order of time, even across a reset, so any other order
// would send old digests again.
fn key_of(frames: [Frame]) -> Text {
  by_time = frames.sorted()
  var fingerprint: u64 = 0
  for heard in by_time { fingerprint = crc.crc64(fingerprint, frame.encode(heard)) }
  "digest-{by_time[0].time}-{fingerprint.hex(16)}"
}

// With no frames, it's known by its files. Two passes can leave the same bytes, such as none at
// all, so the key has their time too.
fn key_of_files(captures: [Capture], written: Moment) -> Text {
  var fingerprint: u64 = 0
  for capture in captures { fingerprint = fingerprint +% capture.fingerprint }
  "digest-empty-{written.ms()}-{fingerprint.hex(16)}"
}

fn readings_section(frames: [Frame]) -> Text {
  battery = summary.range_of(frames.map(heard => Int(heard.battery_millivolts)))
    else panic("the pass has frames")
  temperature = summary.range_of(frames.map(heard => Int(heard.temperature_tenths)))
    else panic("the pass has frames")
  section("Readings", [
    ["Battery", "{Volts.units(battery.low)} to {Volts.units(battery.high)} V"],
    ["Temperature", "{Celsius.units(temperature.low)} to {Celsius.units(temperature.high)} C"],
  ])
}

fn frames_section(captures: [Capture], frames: [Frame], reset: ClockReset?) -> Text {
  gaps = summary.gaps_in(frames)
  damaged_count = captures.sum(capture => capture.damaged_count)
  var text = section("Frames", [
    ["Received", "{frames.size}"],
    ["Lost", "{gaps.lost} (no station received them intact)"],
    ["Failed checksum", "{damaged_count} (counted at each station, and not used)"],
  ])
  if gaps.restarts > 0 {
    times = gaps.restarts.with_noun("time", "times")
    text.add("  Warning: the frame counter restarted {times}, so more may have been lost.\n")
  }

  // A reset was heard from both sides, so there's a frame before the first one after it.
  if frames.find_where(heard => is_after(heard, reset)) is some(at) {
    (from, to) = (time_text(frames[at - 1].time), time_text(frames[at].time))
    text.add("  Warning: the clock was reset, from {from} to {to}.\n")
  }

  text
}

fn stations_section(captures: [Capture], reset: ClockReset?) -> Text {
  var text = section("Stations", captures.map(capture => [
    capture.station,
    "{capture.frames.size} valid, {capture.damaged_count} failed checksum",
  ]))
  for capture in captures {
    if disorder_in(capture.frames, reset) is some(disorder) {
      text.add("  Warning: {disorder} in {capture.station}. Unless the file is just out of order, ")
      text.add("the safe-mode alerts may be missing or wrong, and so may the last mode, the mode ")
      text.add("history and the count of lost frames.\n")
    }
  }

  text
}

// Says why the timeline has these frames in another order than the station heard them, if it does.
fn disorder_in(frames: [Frame], reset: ClockReset?) -> Text? {
  if frames.is_sorted_by(heard => place_of(heard, reset)) { return none }

  if frames.is_sorted_by(heard => (is_after(heard, reset), heard.time)) {
    "the counter restarts within one second"
  } else {
    "time goes backward"
  }
}

// If `disorder_in` finds nothing in a capture, the timeline has any two of its frames as they were
// heard.
pub proof fn no_disorder_is_missed(captures: [Capture], capture: Capture, i: Int, j: Int) {
  require 0 <= i < j < capture.frames.size
  require disorder_in(capture.frames, clock_reset.find(captures)) is none
  claim every later in 0..timeline.merge(captures).size {
    every earlier in 0..later {
      timeline.merge(captures)[earlier] != capture.frames[j]
        or timeline.merge(captures)[later] != capture.frames[i]
    }
  }
}

fn modes_section(frames: [Frame]) -> Text {
  section("Mode history", summary.mode_history(frames).map(period => [
    "{time_text(period.first_time)} to {time_text(period.last_time)}",
    mode_name(period.mode),
  ]))
}

fn before_section(before: BeforePass, frames: [Frame]) -> Text {
  mode = if before.stay is some(stay) {
    "safe since {time_text(stay.since)}"
  } else {
    mode_name(before.last_heard.mode)
  }

  var flags: u8 = 0
  for heard in frames { flags |= heard.flags }
  section("Before this pass", [
    ["Last heard", "{time_text(before.last_heard.time)}, {mode}"],
    ["New flags", flags_text(flags & ~before.last_heard.flags)],
  ])
}

fn section(title: Str, rows: [List<Text>]) -> Text {
  var text = "{title}\n"
  for line in unicode.format_table(rows, []).lines() { text.add("  {line}\n") }
  text
}
