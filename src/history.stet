// Remembers the spacecraft between passes, so that each stay in safe mode has one alert.
import bytes { Bytes }
import ./alert
import ./capture { Capture }
import ./clock_reset
import ./digest { BeforePass, EarlierStay }
import ./frame { Frame }
import ./letter { Letter }
import ./pass { PassMail }
import ./timeline { EntryId, SafeEntry }
import ./track { Stay, Track, are_within_an_hour }

// 2000-01-01T00:00:00Z. A clock that's behind this has been reset, and not set again.
const earliest_time = 946_684_800

pub type History {
  track: Track = Track {},
  alerts: Map<Frame, AlertLetter> = Map(),  // by the frame that each one reported
}

pub History is Bytes { is_saved = true }

type AlertLetter = Letter where it.key.starts_with("alert-")

data Alert { reported: Frame, letter: AlertLetter }

pub fn History.new() -> History { History {} }

pub fn History.is_empty(self) -> Bool { @track.frames.is_empty() }

// Records a run, and returns its mail. `written` is when the last of the captures was written.
pub fn History.add_pass(edit self, captures: [Capture], written: Moment) -> PassMail {
  if not has_frames(captures) { return pass.mail_for(captures, written) }

  if not can_be_placed(captures) {
    @track.add_break()
    return pass.mail_for(captures, written)
  }

  heard = timeline.merge(captures)
  alerts = @add_frames(heard)
  PassMail { alerts, digest: digest_on(@track, captures, heard, written) }
}

pub fn has_frames(captures: [Capture]) -> Bool {
  captures.any(capture => not capture.frames.is_empty())
}

fn can_be_placed(captures: [Capture]) -> Bool {
  clock_reset.find(captures) is none
    and captures.all(capture => capture.frames.all(heard => heard.time >= earliest_time))
}

// Records a run's frames and alerts, and returns the alerts.
fn History.add_frames(edit self, heard: [Frame]) -> List<Letter> {
  @track.add(heard)
  alerts = @alerts_near(Set.of(heard))
  for sent in alerts { @alerts[sent.reported] = sent.letter }
  alerts.map(sent => sent.letter)
}

// Returns the alert of each stay that holds one of these frames or lies next to one, oldest first.
fn History.alerts_near(self, heard: Set<Frame>) -> List<Alert> {
  var alerts = List<Alert>(), keys = Set<Text>()
  for stay in @track.stays() {
    if not @track.is_near(stay, heard) { continue }

    // An entry is known by its time and the mode before, which stays within one second can share.
    found = @alert_of(stay)
    if not keys.has(found.letter.key) {
      keys.add(found.letter.key)
      alerts.push(found)
    }
  }

  alerts
}

fn History.alert_of(self, stay: Stay) -> Alert {
  for at in stay.first..=stay.last {
    reported = @track.frames[at]
    if @alerts.get(reported) is some(letter) { return Alert { reported, letter } }
  }

  first = @track.frames[stay.first]
  Alert { reported: first, letter: new_alert(@track.joined_before(stay.first), first) }
}

fn new_alert(before: Frame?, first: Frame) -> AlertLetter {
  if before is some(last_heard) and not are_within_an_hour(last_heard, first) {
    return alert.write_after_silence(last_heard, first)
  }

  id = EntryId { time: first.time, mode_before: before?.mode }
  alert.write(SafeEntry { id, flags: first.flags })
}

// `heard` is the captures' merged timeline, which has been added to the track.
fn digest_on(track: Track, captures: [Capture], heard: [Frame], written: Moment) -> Letter {
  first = track.frames.find(heard[0]) else panic("the run's frames are on the track")
  last = track.frames.find(heard[heard.size - 1]) else panic("the run's frames are on the track")
  stays = track.stays()
  earlier = stays.first_where(stay => stay.first < first <= stay.last + 1).map(stay => {
    EarlierStay { since: track.frames[stay.first].time, outlasts_pass: last <= stay.last }
  })

  before = track.joined_before(first).map(last_heard => BeforePass { last_heard, stay: earlier })
  digest.write(captures, heard, stays.count(stay => first <= stay.first <= last), written, before)
}
