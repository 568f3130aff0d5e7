import ./frame { Frame }
import ./samples {
  beacon, beacon_at, boot, file_of, heard, letters_of, mail_of, nominal, payload, safe, start_time,
  subjects_of,
}

test "nothing in a frame whose checksum fails is used" {
  alarming = Frame { ..beacon(2, safe), battery_millivolts: 1, temperature_tenths: 999 }
  var file = file_of([beacon(1, nominal), alarming, beacon(3, nominal)])
  file[22 + each(0..22)] ^= 0x10

  mail = mail_of([capture.read("north", file)])
  expect mail.alerts == []
  expect mail.digest.body.contains("Battery      7.400 to 7.400 V\n")
  expect mail.digest.body.contains("Temperature  21.5 to 21.5 C\n")
  expect mail.digest.body.contains("Lost             1 ")
  expect mail.digest.body.contains("Failed checksum  1 ")
  expect mail.digest.body.ends_with(
    "history\n  2027-01-07T00:00:10Z to 2027-01-07T00:00:30Z  nominal\n"
  )
}

test "any frames give the same alerts from two stations as from one" (frames: List<Frame>) {
  (north, south) = (capture.read("north", file_of(frames)), capture.read("south", file_of(frames)))
  expect mail_of([north, south]).alerts == mail_of([north]).alerts
}

test "within an hour, it doesn't matter in which order a second station heard them" (
  drawn: List<Frame>,
  start: u16,
) {
  frames = drawn.map(sent => Frame { ..sent, time: u32(start) + sent.time % 3601 })
  north = capture.read("north", file_of(frames))
  south = capture.read("south", file_of(frames.reversed()))
  expect mail_of([north, south]).alerts == mail_of([north]).alerts
}

const alerts_warning = "safe-mode alerts may be missing or wrong"

test "the digest casts doubt on the alerts if the clock went back too little for a reset" {
  frames = [beacon(8, safe), beacon(9, nominal), beacon(0, safe)]
  mail = mail_of([heard("north", frames)])
  expect mail.digest.body.contains(alerts_warning)
}

test "the digest casts doubt on the alerts if the counter restarted within one second" {
  restarted = Frame { ..beacon(9, safe), counter: 0 }
  next = Frame { ..beacon(10, safe), counter: 1 }
  frames = [beacon(8, nominal), beacon(9, nominal), restarted, next]
  expect mail_of([heard("north", frames)]).digest.body.contains(alerts_warning)
}

// A narrow range makes for many ties, restarts of the counter and small steps back in time.
type Small = u32 where it < 3

data Sent { time: Small, counter: Small, is_safe: Bool }

test "whatever the clock and the counter do, the alerts are right or the digest doubts them" (
  sent: List<Sent>,
) {
  var frames = List<Frame>(), expected = List<Text>(), mode_before = "unknown"
  for next in sent {
    mode = if next.is_safe { safe } else { nominal }
    frames.push(Frame { ..beacon(0, mode), time: next.time, counter: next.counter })
    if next.is_safe and mode_before != "4" {
      expected.push_unique("alert-{next.time}-{mode_before}")
    }

    mode_before = "{mode}"
  }

  mail = mail_of([heard("north", frames)])
  expect mail.alerts.map(alert => alert.key) == expected
    or mail.digest.body.contains(alerts_warning)
}

// Each of the digest's warnings, as far as its first full stop.
fn warnings_of(mail: PassMail) -> List<Text> {
  warnings = mail.digest.body.lines().filter_map(line => line.strip_prefix("  Warning: "))
  warnings.map(warning => copy warning.cut('.').0)
}

test "an entry after a clock reset gets its own alert" {
  mail = mail_of([
    heard("north", [
      beacon_at(start_time, 100, safe),
      beacon_at(start_time + 10, 101, nominal),
      beacon_at(0, 0, safe),
    ]),
  ])
  expect subjects_of(letters_of(mail)) == [
    "SAFE MODE already entered by 2027-01-07T00:00:00Z",
    "SAFE MODE entered at 1970-01-01T00:00:00Z",
    "Pass digest 2027-01-07T00:00:00Z: 2 safe-mode entries, last mode safe",
  ]
  expect mail.alerts[1].body.contains("Mode before:     nominal\n")
  expect mail.digest.body == """
    Pass from 2027-01-07T00:00:00Z to 1970-01-01T00:00:00Z, spacecraft time

    Readings
      Battery      7.400 to 7.400 V
      Temperature  21.5 to 21.5 C

    Frames
      Received         3
      Lost             0 (no station received them intact)
      Failed checksum  0 (counted at each station, and not used)
      Warning: the frame counter restarted 1 time, so more may have been lost.
      Warning: the clock was reset, from 2027-01-07T00:00:10Z to 1970-01-01T00:00:00Z.

    Stations
      north  3 valid, 0 failed checksum

    Mode history
      2027-01-07T00:00:00Z to 2027-01-07T00:00:00Z  safe
      2027-01-07T00:00:10Z to 2027-01-07T00:00:10Z  nominal
      1970-01-01T00:00:00Z to 1970-01-01T00:00:00Z  safe

    """
}

test "a reset that one station heard orders every station's frames" {
  var captures = [
    heard("north", [beacon_at(start_time, 100, nominal), beacon_at(20, 2, safe)]),
    heard("south", [beacon_at(start_time + 20, 102, payload)]),
    heard("east", [beacon_at(0, 0, boot), beacon_at(10, 1, safe)]),
  ]
  captures.swap(0, each(0..3))
  captures.swap(1, each(1..3))

  mail = mail_of(captures)
  expect mail.alerts.map(alert => alert.subject) == ["SAFE MODE entered at 1970-01-01T00:00:10Z"]
  expect mail.alerts[0].body.contains("Mode before:     boot\n")
  expect mail.digest.body.contains("Lost             1 ")
  expect warnings_of(mail) == [
    "the frame counter restarted 1 time, so more may have been lost",
    "the clock was reset, from 2027-01-07T00:00:20Z to 1970-01-01T00:00:00Z",
  ]
  expect mail.digest.body.ends_with("""
    Mode history
      2027-01-07T00:00:00Z to 2027-01-07T00:00:00Z  nominal
      2027-01-07T00:00:20Z to 2027-01-07T00:00:20Z  payload
      1970-01-01T00:00:00Z to 1970-01-01T00:00:00Z  boot
      1970-01-01T00:00:10Z to 1970-01-01T00:00:20Z  safe

    """)
}

fn mail_for_step_back(seconds: u32) -> PassMail {
  frames = [beacon_at(start_time + seconds, 1, nominal), beacon_at(start_time, 2, safe)]
  mail_of([heard("north", frames)])
}

test "a step back of more than an hour is a reset" {
  mail = mail_for_step_back(3601)
  expect subjects_of(letters_of(mail)) == [
    "SAFE MODE entered at 2027-01-07T00:00:00Z",
    "Pass digest 2027-01-07T01:00:01Z: 1 safe-mode entry, last mode safe",
  ]
  expect warnings_of(mail)
    == ["the clock was reset, from 2027-01-07T01:00:01Z to 2027-01-07T00:00:00Z"]
}

test "a step back of just an hour isn't a reset" {
  mail = mail_for_step_back(3600)
  expect subjects_of(letters_of(mail)) == [
    "SAFE MODE already entered by 2027-01-07T00:00:00Z",
    "Pass digest 2027-01-07T00:00:00Z: 1 safe-mode entry, last mode nominal",
  ]
  expect warnings_of(mail) == [
    "the frame counter restarted 1 time, so more may have been lost",
    "time goes backward in north",
  ]
}

test "the digest warns of a capture in which the clock is set again after a reset" {
  mail = mail_of([
    heard("north", [
      beacon_at(start_time, 100, nominal),
      beacon_at(0, 0, safe),
      beacon_at(start_time + 20, 1, nominal),
    ]),
  ])
  expect subjects_of(letters_of(mail)) == [
    "SAFE MODE entered at 1970-01-01T00:00:00Z",
    "Pass digest 2027-01-07T00:00:00Z: 1 safe-mode entry, last mode safe",
  ]
  expect warnings_of(mail) == [
    "the frame counter restarted 2 times, so more may have been lost",
    "the clock was reset, from 2027-01-07T00:00:20Z to 1970-01-01T00:00:00Z",
    "time goes backward in north",
  ]
}

// A frame's mode, and whether each of three stations heard it.
data Broadcast { is_safe: Bool, is_heard: [Bool; 3] }
type Broadcasts = List<Broadcast> where 1 <= it.size <= 100

// What the clock says as the pass begins. Either side of the reset lasts at most 1,000 seconds.
type StartTime = u32 where 7200 <= it <= 4_000_000_000

test "if any station hears both sides of a reset, the mail tells what happened, in order" (
  before: Broadcasts,
  after: Broadcasts,
  start: StartTime,
) {
  var captures = [heard("north", []), heard("south", []), heard("east", [])]
  var expected = List<Text>(), mode_before = "unknown", last_mode = ""
  witness = each(0..3)
  for at, next in before + after {
    counter = if at < before.size { at } else { at - before.size }
    time = u32(counter * 10) + if at < before.size { start } else { 0 }
    mode = if next.is_safe { safe } else { nominal }

    // The witness hears the pass's first and last frames, whatever else it misses.
    var is_heard = copy next.is_heard
    if at == 0 or at == before.size + after.size - 1 { is_heard[witness] = true }
    if not is_heard.has(true) { continue }

    for station, hears in is_heard {
      if hears {
        captures[station].frames.push(beacon_at(time, counter, mode))
      }
    }

    if next.is_safe and mode_before != "4" { expected.push("alert-{time}-{mode_before}") }
    (mode_before, last_mode) = ("{mode}", frame.mode_name(mode))
  }

  mail = mail_of(captures)
  expect mail.alerts.map(alert => alert.key) == expected
  expect mail.digest.subject.ends_with("last mode {last_mode}")
  expect not mail.digest.body.contains(alerts_warning)
}
