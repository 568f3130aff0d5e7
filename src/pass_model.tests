// Compares the real command's mail with a plain model, which is written from SPEC.md, README.md and
// NOTES.md. It works from what the spacecraft sent, so it shares no code with the program but
// `encode`.
import server/scenarios { run_command }
import ./frame { Frame }
import ./main
import ./samples { start_time }

table SentMode | number: u8 | label: Str {
  boot         | 0          | "boot"
  detumble     | 3          | "detumble"
  safe         | 4          | "safe"
  unnamed      | 9          | "mode 9"
}

type Reception = intact | missed | damaged

data Beacon { mode: SentMode, flags: u8, millivolts: u16, tenths: i16, receptions: [Reception; 3] }

// The spacecraft sends one every ten seconds, so a pass of this size ends within the hour.
type Beacons = List<Beacon> where it.size <= 300

// A beacon as it was sent. No two in a pass have the same counter.
data Sent { time: Int, counter: Int, beacon: Beacon }

const stations: [Str] = ["north", "south", "east"]

fn time_of(sent: Sent) -> Text { "{Moment.from_seconds(sent.time)}".replace(".000Z", "Z") }

fn capture_file(pass: [Sent], station: Int) -> List<u8> {
  var file = List<u8>()
  for sent in pass {
    var bytes = frame.encode(Frame {
      time: u32(sent.time),
      counter: u32(sent.counter),
      mode: sent.beacon.mode.number,
      flags: sent.beacon.flags,
      battery_millivolts: sent.beacon.millivolts,
      temperature_tenths: sent.beacon.tenths,
    })

    if sent.beacon.receptions[station] is :damaged { bytes[sent.counter % 22] ^= 0x04 }
    if sent.beacon.receptions[station] is not :missed { file.append(bytes) }
  }

  file
}

fn heard_by(pass: [Sent], station: Int) -> List<Sent> {
  pass.filter(sent => sent.beacon.receptions[station] is :intact)
}

// The frames that some station received intact, in two groups. The second is empty unless the clock
// was reset.
fn groups_of(pass: [Sent]) -> (List<Sent>, List<Sent>) {
  var resets = List<(Int, Int)>()
  for station in 0..stations.size {
    times = heard_by(pass, station).map(sent => sent.time)
    for i in 1..times.size {
      if times[i - 1] - times[i] > 3600 { resets.push((times[i - 1] - times[i], times[i - 1])) }
    }
  }

  frames = pass
    .filter(sent => sent.beacon.receptions.has(:intact))
    .sorted_by(sent => (sent.time, sent.counter))
  (step, from) = resets.max() else return (frames, [])
  later = frames.filter(sent => (sent.time - (from - step)).abs() < (sent.time - from).abs())
  (frames.filter(sent => not later.has(sent)), later)
}

fn received(pass: [Sent]) -> List<Sent> {
  (earlier, later) = groups_of(pass)
  earlier + later
}

// For each alert: its time, the mode before, and its flags in hex.
fn expected_alerts(frames: [Sent]) -> List<(Text, Text, Text)> {
  var alerts = List<(Text, Text, Text)>()
  for i, sent in frames {
    if sent.beacon.mode != :safe or (i > 0 and frames[i - 1].beacon.mode == :safe) { continue }
    before = if i == 0 {
      "unknown, as the pass began in safe mode"
    } else {
      frames[i - 1].beacon.mode.label
    }

    if not alerts.any(alert => alert.0 == time_of(sent) and alert.1 == before) {
      alerts.push((time_of(sent), before, sent.beacon.flags.hex(2)))
    }
  }

  alerts
}

fn frame_lines(pass: [Sent]) -> List<Text> {
  frames = received(pass)
  var lost = 0, restarts = 0
  for i in 1..frames.size {
    (previous, next) = (frames[i - 1].counter, frames[i].counter)
    if next > previous { lost += next - previous - 1 } else { restarts += 1 }
  }

  damaged = pass.sum(sent => sent.beacon.receptions.count(reception => reception is :damaged))
  var lines: List<Text> = [
    "Frames",
    "Received {frames.size}",
    "Lost {lost} (no station received them intact)",
    "Failed checksum {damaged} (counted at each station, and not used)",
  ]
  if restarts > 0 {
    times = restarts.with_noun("time", "times")
    lines.push("Warning: the frame counter restarted {times}, so more may have been lost.")
  }

  if groups_of(pass) is ([.., last], [first, ..]) {
    lines.push("Warning: the clock was reset, from {time_of(last)} to {time_of(first)}.")
  }

  lines
}

fn station_lines(pass: [Sent]) -> List<Text> {
  var lines: List<Text> = ["Stations"]
  for i, name in stations {
    damaged = pass.count(sent => sent.beacon.receptions[i] is :damaged)
    lines.push("{name} {heard_by(pass, i).size} valid, {damaged} failed checksum")
  }

  // There's a warning exactly if the mail has a station's frames in another order than it heard.
  for i, name in stations {
    (as_heard, as_mailed) = (heard_by(pass, i), heard_by(received(pass), i))
    if as_heard == as_mailed { continue }
    disorder = if as_heard.map(sent => sent.time) == as_mailed.map(sent => sent.time) {
      "the counter restarts within one second"
    } else {
      "time goes backward"
    }

    lines.push("Warning: {disorder} in {name}. {doubt}")
  }

  lines
}

const doubt = "Unless the file is just out of order, the safe-mode alerts may be missing or wrong, "
  + "and so may the last mode, the mode history and the count of lost frames."

fn range_text(readings: [Int], places: Int) -> Text {
  sorted = readings.sorted().map(reading => (F64(reading) / F64(10.pow(places))).to_fixed(places))
  "{sorted[0]} to {sorted[sorted.size - 1]}"
}

fn expected_digest(pass: [Sent]) -> List<Text> {
  frames = received(pass)
  if frames.is_empty() {
    opening: List<Text> = ["Pass digest: no valid frames", "No valid frame was received."]
    return opening + station_lines(pass)
  }

  (first, last) = (frames[0], frames[frames.size - 1])
  entries = expected_alerts(frames).size.with_noun("safe-mode entry", "safe-mode entries")
  var lines: List<Text> = [
    "Pass digest {time_of(first)}: {entries}, last mode {last.beacon.mode.label}",
    "Pass from {time_of(first)} to {time_of(last)}, spacecraft time",
    "Readings",
    "Battery {range_text(frames.map(sent => Int(sent.beacon.millivolts)), 3)} V",
    "Temperature {range_text(frames.map(sent => Int(sent.beacon.tenths)), 1)} C",
  ]
  lines.append(frame_lines(pass))
  lines.append(station_lines(pass))
  lines.push("Mode history")
  for run in frames.chunks_by(sent => sent.beacon.mode) {
    lines.push("{time_of(run[0])} to {time_of(run[run.size - 1])} {run[0].beacon.mode.label}")
  }

  lines
}

// A mail's lines, without its blank lines and the padding of its columns.
fn plain_lines(mail: Str) -> List<Text> {
  mail.lines().filter(line => not line.is_blank()).map(line => line.words().list().join(" "))
}

fn check_mail(pass: [Sent]) {
  scenarios.run(main.main, autostart: false, () => {
    for i, name in stations { scenarios.write_file(name, capture_file(pass, i)) }
    run = run_command("preview north south east")
    expect run.exit_code == 0

    mails = run.stdout.split_text("Subject: ").map(mail => plain_lines(mail))
    alerts = expected_alerts(received(pass))
    expect mails.size == alerts.size + 2  // The first is what comes before any subject.
    for i, (time, before, flags) in alerts {
      expect mails[i + 1][0].starts_with("SAFE MODE ") and mails[i + 1][0].ends_with(time)
      expect mails[i + 1][2] == "Spacecraft time: {time} (the first frame heard in safe mode)"
      expect mails[i + 1][3] == "Mode before: {before}"
      expect mails[i + 1][4].ends_with("(0x{flags})")
    }

    expect mails[mails.size - 1] == expected_digest(pass)
  })
}

test "the mail for any pass agrees with a plain model" (beacons: Beacons) with scenarios {
  check_mail(List.filled_by(beacons.size, i => {
    Sent { time: start_time + i * 10, counter: i, beacon: beacons[i] }
  }))
}

// These make steps of about an hour, steps that tie, and times halfway along a step.
const clock_readings: [Int] = [0, 1, 3600, 3601, 3602, 7202, 7203, 1_799_280_000, 0xffff_ffff]

type ClockReading = Int where 0 <= it < clock_readings.size
type ErraticBeacons = List<(Beacon, ClockReading)> where it.size <= 12

test "the mail agrees with the model however the clock jumps and the counter restarts" (
  beacons: ErraticBeacons,
  restart_at: u8,
) with scenarios {
  check_mail(List.filled_by(beacons.size, i => {
    (beacon, reading) = beacons[i]
    Sent {
      time: clock_readings[reading],
      counter: if i < restart_at { 100 + i } else { i },
      beacon,
    }
  }))
}
