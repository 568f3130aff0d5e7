// Compares the real command's mail with a plain model, which is written from SPEC.md and NOTES.md
// and works from what the spacecraft sent, so it shares no code with the program but `encode`.
import server/scenarios { run_command }
import ./frame { Frame }
import ./main
import ./samples { beacon }

table SentMode | number: u8 | label: Str {
  boot         | 0          | "boot"
  detumble     | 3          | "detumble"
  safe         | 4          | "safe"
  unnamed      | 9          | "mode 9"
}

type Reception = intact | missed | damaged

data Beacon { mode: SentMode, flags: u8, millivolts: u16, tenths: i16, receptions: [Reception; 3] }

// The spacecraft sends one every ten seconds, so a pass of this size ends within the hour.
type Beacons = List<Beacon> where it.size <= 300

const stations: [Str] = ["north", "south", "east"]

fn time_of(counter: Int) -> Text { "2027-01-07T00:{(counter / 6).zero_pad(2)}:{counter % 6}0Z" }

fn capture_file(sent: [Beacon], station: Int) -> List<u8> {
  var file = List<u8>()
  for counter, next in sent {
    var bytes = frame.encode(Frame {
      ..beacon(counter, next.mode.number, next.flags),
      battery_millivolts: next.millivolts,
      temperature_tenths: next.tenths,
    })

    if next.receptions[station] is :damaged { bytes[counter % 22] ^= 0x04 }
    if next.receptions[station] is not :missed { file.append(bytes) }
  }

  file
}

// The frames that some station received intact, each with its counter.
fn received(sent: [Beacon]) -> List<(Int, Beacon)> {
  var frames = List<(Int, Beacon)>()
  for counter, next in sent {
    if next.receptions.has(:intact) { frames.push((counter, next)) }
  }

  frames
}

// For each alert: its time, the mode before, and its flags in hex.
fn expected_alerts(frames: [(Int, Beacon)]) -> List<(Text, Text, Text)> {
  var alerts = List<(Text, Text, Text)>()
  for i, (counter, next) in frames {
    if next.mode != :safe or (i > 0 and frames[i - 1].1.mode == :safe) { continue }
    before = if i == 0 {
      "unknown, as the pass began in safe mode"
    } else {
      frames[i - 1].1.mode.label
    }

    alerts.push((time_of(counter), before, next.flags.hex(2)))
  }

  alerts
}

fn station_lines(sent: [Beacon]) -> List<Text> {
  var lines: List<Text> = ["Stations"]
  for i, name in stations {
    valid = sent.count(next => next.receptions[i] is :intact)
    damaged = sent.count(next => next.receptions[i] is :damaged)
    lines.push("{name} {valid} valid, {damaged} failed checksum")
  }

  lines
}

fn range_text(readings: [Int], places: Int) -> Text {
  sorted = readings.sorted().map(reading => (F64(reading) / F64(10.pow(places))).to_fixed(places))
  "{sorted[0]} to {sorted[sorted.size - 1]}"
}

fn expected_digest(sent: [Beacon]) -> List<Text> {
  frames = received(sent)
  if frames.is_empty() {
    opening: List<Text> = ["Pass digest: no valid frames", "No valid frame was received."]
    return opening + station_lines(sent)
  }

  (first, (last, last_beacon)) = (frames[0].0, frames[frames.size - 1])
  entries = expected_alerts(frames).size.with_noun("safe-mode entry", "safe-mode entries")
  damaged = sent.sum(next => next.receptions.count(reception => reception is :damaged))
  var lines: List<Text> = [
    "Pass digest {time_of(first)}: {entries}, last mode {last_beacon.mode.label}",
    "Pass from {time_of(first)} to {time_of(last)}, spacecraft time",
    "Readings",
    "Battery {range_text(frames.map(((_, next)) => Int(next.millivolts)), 3)} V",
    "Temperature {range_text(frames.map(((_, next)) => Int(next.tenths)), 1)} C",
    "Frames",
    "Received {frames.size}",
    "Lost {sent[first..last].count(next => not next.receptions.has(:intact))} (no station received them intact)",
    "Failed checksum {damaged} (counted at each station, and not used)",
  ]
  lines.append(station_lines(sent))
  lines.push("Mode history")
  for run in frames.chunks_by(((_, next)) => next.mode) {
    lines.push("{time_of(run[0].0)} to {time_of(run[run.size - 1].0)} {run[0].1.mode.label}")
  }

  lines
}

// A mail's lines, without its blank lines and the padding of its columns.
fn plain_lines(mail: Str) -> List<Text> {
  mail.lines().filter(line => not line.is_blank()).map(line => line.words().list().join(" "))
}

test "the mail for any pass agrees with a plain model" (sent: Beacons) with scenarios {
  scenarios.run(main.main, autostart: false, () => {
    for i, name in stations { scenarios.write_file(name, capture_file(sent, i)) }
    run = run_command("preview north south east")
    expect run.exit_code == 0

    mails = run.stdout.split_text("Subject: ").map(mail => plain_lines(mail))
    alerts = expected_alerts(received(sent))
    expect mails.size == alerts.size + 2  // The first is what comes before any subject.
    for i, (time, before, flags) in alerts {
      expect mails[i + 1][0].starts_with("SAFE MODE ") and mails[i + 1][0].ends_with(time)
      expect mails[i + 1][2] == "Spacecraft time: {time} (the first frame heard in safe mode)"
      expect mails[i + 1][3] == "Mode before: {before}"
      expect mails[i + 1][4].ends_with("(0x{flags})")
    }

    expect mails[mails.size - 1] == expected_digest(sent)
  })
}
