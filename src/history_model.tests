// Compares the mail for any series of runs with a plain model, which is written from README.md and
// NOTES.md. It takes from the program only the mail that a run would get without a history.
import ./frame { Frame }
import ./history { History }
import ./letter { Letter }
import ./pass { PassMail }
import ./samples { beacon_at, heard, nominal, payload, safe, start_time }

// These make ties, and gaps on both sides of an hour and of a day.
const offsets: [u32] = [0, 1, 2, 3600, 3601, 7201, 86_400, 86_401, 90_001, 176_402]

type Offset = Int where 0 <= it < offsets.size
type Small = u8 where it <= 3

data Beacon { offset: Offset, counter: Small, mode: Small, flags: Small }

type Beacons = List<Beacon> where it.size <= 5
type ClockState = steady | reset | before_2000

data Run { beacons: Beacons, clock: ClockState }

fn Run.frames(self) -> List<Frame> {
  frames = @beacons.map(sent => {
    mode = [safe, safe, nominal, payload][sent.mode]
    Frame { ..beacon_at(start_time + offsets[sent.offset], sent.counter, mode), flags: sent.flags }
  })

  match @clock {
    :steady => frames.sorted()
    :reset => frames.sorted() + [beacon_at(start_time - 3601, 0, safe)]
    :before_2000 => [beacon_at(10, 0, nominal)] + frames.sorted()
  }
}

type Model {
  frames: List<Frame> = [],
  breaks: List<Frame> = [],
  alerts: List<(Frame, Letter)> = [],
}

fn time_of(sent: Frame) -> Text { "{Moment.from_seconds(sent.time)}".replace(".000Z", "Z") }

fn mode_of(sent: Frame) -> Text {
  ["boot", "nominal", "payload", "detumble", "safe"][sent.mode]
}

fn flags_of(flags: u8) -> Text {
  ["none (0x00)", "low battery (0x01)", "too hot (0x02)", "low battery, too hot (0x03)"][flags]
}

fn Model.joined_before(self, later: Frame) -> Frame? {
  earlier = try @frames.filter(other => other < later).max()
  gap = later.time - earlier.time
  if @breaks.has(earlier) { return none }
  if gap <= 3600 or (gap <= 86_400 and later.counter > earlier.counter) { earlier } else { none }
}

// The first frame of the stay that holds this one.
fn Model.start_of(self, sent: Frame) -> Frame? {
  if sent.mode != safe { return none }
  if @joined_before(sent) is some(earlier) and earlier.mode == safe {
    @start_of(earlier)
  } else {
    sent
  }
}

fn Model.alert_for(self, start: Frame) -> (Frame, Letter) {
  kept = @alerts.filter(alert => @start_of(alert.0) == start).sorted_by(alert => alert.0)
  if not kept.is_empty() { return kept[0] }

  (key_end, entered, before): (Text, Text, Text) = match @joined_before(start) {
    none => ("unknown", "already entered by", "unknown, as the pass began in safe mode")
    some(last) if start.time - last.time > 3600 =>
      ("unknown", "already entered by", "{mode_of(last)}, last heard at {time_of(last)}")
    some(last) => ("{last.mode}", "entered at", mode_of(last))
  }

  body = """
    The spacecraft went into safe mode.

    Spacecraft time: {time_of(start)} (the first frame heard in safe mode)
    Mode before:     {before}
    Flags set:       {flags_of(start.flags)}

    """
  subject = "SAFE MODE {entered} {time_of(start)}"
  (start, Letter { key: "alert-{start.time}-{key_end}", subject, body })
}

fn Model.digest_for(self, own: [Frame], alone: Letter) -> Letter {
  (first, last) = (own[0], own[own.size - 1])
  count = @frames.count(sent => @start_of(sent) == sent and first <= sent <= last)
  var ending = "last mode {mode_of(last)}", body = copy alone.body
  if @joined_before(first) is some(before) {
    var mode = mode_of(before), flags: u8 = 0
    if @start_of(before) is some(start) {
      mode = "safe since {time_of(start)}"
      if @start_of(last) == start { ending = "still {mode}" }
      if last.mode != safe { ending = "recovered to {mode_of(last)}" }
    }

    for bit in [u8(1), 2] {
      if own.any(sent => (sent.flags & bit) != 0) and (before.flags & bit) == 0 { flags += bit }
    }

    body.add("\nBefore this pass\n  Last heard  {time_of(before)}, {mode}\n")
    body.add("  New flags   {flags_of(flags)}\n")
  }

  entries = count.with_noun("safe-mode entry", "safe-mode entries")
  Letter { key: alone.key, subject: "Pass digest {time_of(first)}: {entries}, {ending}", body }
}

fn Model.run(edit self, own: [Frame]) -> PassMail {
  alone = pass.mail_for([heard("north", own)], Moment.epoch())
  if own.is_empty() { return alone }

  has_reset = any i in 1..own.size { own[i - 1].time > own[i].time + 3600 }
  if has_reset or own.any(sent => sent.time < 946_684_800) {
    if @frames.max() is some(latest) { @breaks.push(latest) }
    return alone
  }

  for sent in own { @frames.push_unique(sent) }
  @frames.sort()
  var alerts = List<(Frame, Letter)>()
  for i, sent in @frames {
    start = @start_of(sent) else continue
    if not [i - 1, i, i + 1].any(j => @frames.get(j) is some(near) and own.has(near)) { continue }
    alert = @alert_for(start)
    if alerts.all(other => other.1.key != alert.1.key) { alerts.push(alert) }
  }

  @alerts.append(alerts)
  PassMail { alerts: alerts.map(alert => alert.1), digest: @digest_for(own, alone.digest) }
}

type Runs = List<Run> where it.size <= 8

test "the mail for any series of runs agrees with a plain model" (runs: Runs) {
  var known = History(), model = Model {}
  for run in runs {
    mail = known.add_pass([heard("north", run.frames())], Moment.epoch())
    expect mail == model.run(run.frames())

    // Repeating a run at once changes neither its mail nor the history.
    var again = copy known
    expect again.add_pass([heard("north", run.frames())], Moment.epoch()) == mail
    expect again == known
  }
}
