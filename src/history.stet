// Remembers the spacecraft between passes, so that each stay in safe mode has one alert.
import bytes { Bytes }
import ./alert
import ./capture { Capture }
import ./clock_reset
import ./digest { BeforePass, EarlierStay }
import ./frame { Frame }
import ./letter { Letter }
import ./pass { PassMail }
import ./timeline { EntryId, SafeEntry }
import ./track { Stay, Track, are_within_an_hour }

// 2000-01-01T00:00:00Z. A clock that's behind this has been reset, and not set again.
const earliest_time = 946_684_800

pub type History { track: Track = Track {}, alerts: Recorded = Map() }

pub History is Bytes { is_saved = true }

// Each alert is kept under the frame that it reported.
type Recorded = Map<Frame, AlertLetter>

type AlertLetter = Letter where it.key.starts_with("alert-")

data Alert { reported: Frame, letter: AlertLetter }

pub fn History.new() -> History { History {} }

pub fn History.is_empty(self) -> Bool { @track.frames.is_empty() }

// Records a run, and returns its mail. `written` is when the last of the captures was written.
pub fn History.add_pass(edit self, captures: [Capture], written: Moment) -> PassMail {
  claim pass.has_distinct_keys(result)

  // No recorded frame or break is ever forgotten.
  claim every known in old @track.frames { @track.frames.has(known) }
  claim every known in old @track.breaks { @track.breaks.has(known) }

  // A run that can't be placed gets the mail that it would without a history.
  claim if not has_frames(captures) or not can_be_placed(captures) {
    result == pass.mail_for(captures, written)
  }

  // Otherwise, whenever a station hears safe mode, the mail has the alert of that frame's stay.
  claim if can_be_placed(captures) {
    every capture in captures {
      every heard in capture.frames {
        if heard.mode == 4 { has_alert_for(result.alerts, heard, @track, old @alerts) }
      }
    }
  }

  if not has_frames(captures) { return pass.mail_for(captures, written) }

  if not can_be_placed(captures) {
    @track.add_break()
    return pass.mail_for(captures, written)
  }

  heard = timeline.merge(captures)
  alerts = @add_frames(heard)
  PassMail { alerts, digest: digest_on(@track, captures, heard, written) }
}

pub fn has_frames(captures: [Capture]) -> Bool {
  claim result == any capture in captures { capture.frames.size > 0 }

  captures.any(capture => not capture.frames.is_empty())
}

// One of `mail` has the key of the alert for the stay that holds this frame.
spec fn has_alert_for(mail: [Letter], heard: Frame, track: Track, recorded: Recorded) -> Bool {
  any stay in track.stays() {
    (any at in stay.first..=stay.last { track.frames.get(at) == heard })
      and any letter in mail { letter.key == alert_of(stay, track, recorded).letter.key }
  }
}

fn can_be_placed(captures: [Capture]) -> Bool {
  claim result
    == (clock_reset.find(captures) is none and every capture in captures {
      every heard in capture.frames { heard.time >= 946_684_800 }
    })

  clock_reset.find(captures) is none
    and captures.all(capture => capture.frames.all(heard => heard.time >= earliest_time))
}

// Records a run's frames and alerts, and returns the alerts.
fn History.add_frames(edit self, heard: [Frame]) -> List<Letter> {
  claim every known in old @track.frames { @track.frames.has(known) }
  claim identical(@track.breaks, old @track.breaks)
  claim every known in heard {
    if known.mode == 4 { has_alert_for(result, known, @track, old @alerts) }
  }

  claim every letter in result { letter.key.starts_with("alert-") }
  claim every j in 0..result.size {
    every i in 0..j { result[i].key != result[j].key }
  }

  @track.add(heard)
  alerts = alerts_near(Set.of(heard), @track, @alerts)
  letters = alerts.map(sent => sent.letter)
  prove every known in heard {
    if known.mode == 4 { has_alert_for(letters, known, @track, @alerts) }
  } by {
    is_covered(known, Set.of(heard), @track, @alerts, alerts, letters)
  }

  for sent in alerts { @alerts[sent.reported] = sent.letter }
  letters
}

// A frame in safe mode is in some stay, and a stay is near any frame that it holds.
proof fn is_covered(
  known: Frame,
  heard: Set<Frame>,
  track: Track,
  recorded: Recorded,
  alerts: [Alert],
  letters: [Letter],
) {
  require heard.has(known), track.frames.has(known)
  require alerts == alerts_near(heard, track, recorded), letters == alerts.map(sent => sent.letter)
  claim if known.mode == 4 { has_alert_for(letters, known, track, recorded) }
}

// Returns the alert of each stay that holds one of these frames or lies next to one, oldest first.
fn alerts_near(heard: Set<Frame>, track: Track, recorded: Recorded) -> List<Alert> {
  // None is left out, none is made up, and none is there twice.
  claim every stay in track.stays() {
    if track.is_near(stay, heard) {
      any found in result {
        found.letter.key == alert_of(stay, track, recorded).letter.key
      }
    }
  }

  claim every found in result {
    any stay in track.stays() {
      track.is_near(stay, heard) and found == alert_of(stay, track, recorded)
    }
  }

  claim every j in 0..result.size {
    every i in 0..j { result[i].letter.key != result[j].letter.key }
  }

  var alerts = List<Alert>(), keys = Set<Text>()
  for stay in track.stays() {
    invariant every key in keys {
      any found in alerts { found.letter.key == key }
    }

    invariant every found in alerts { keys.has(found.letter.key) }

    if not track.is_near(stay, heard) { continue }

    // An entry is known by its time and the mode before, which stays within one second can share.
    found = alert_of(stay, track, recorded)
    if not keys.has(found.letter.key) {
      keys.add(found.letter.key)
      alerts.push(found)
    }
  }

  alerts
}

fn alert_of(stay: Stay, track: Track, recorded: Recorded) -> Alert {
  require stay.first <= stay.last < track.frames.size

  // A stay keeps the alert of the earliest of its frames that has one.
  claim every at in stay.first..=stay.last {
    if recorded.has(track.frames[at])
        and every i in stay.first..at { not recorded.has(track.frames[i]) } {
      result.reported == track.frames[at] and recorded.get(track.frames[at]) == result.letter
    }
  }

  // With none, it gets one for its first frame.
  claim if every at in stay.first..=stay.last { not recorded.has(track.frames[at]) } {
    result.reported == track.frames[stay.first]
      and result.letter == new_alert(track.joined_before(stay.first), result.reported)
  }

  for at in stay.first..=stay.last {
    reported = track.frames[at]
    if recorded.get(reported) is some(letter) { return Alert { reported, letter } }
  }

  first = track.frames[stay.first]
  Alert { reported: first, letter: new_alert(track.joined_before(stay.first), first) }
}

fn new_alert(before: Frame?, first: Frame) -> AlertLetter {
  claim result.key == alert.key_text(EntryId {
    time: first.time,
    mode_before: if before is some(last) and first.time - last.time <= 3600 {
      last.mode
    } else {
      none
    },
  })

  if before is some(last_heard) and not are_within_an_hour(last_heard, first) {
    return alert.write_after_silence(last_heard, first)
  }

  id = EntryId { time: first.time, mode_before: before?.mode }
  alert.write(SafeEntry { id, flags: first.flags })
}

// `heard` is the captures' merged timeline, which has been added to the track.
fn digest_on(track: Track, captures: [Capture], heard: [Frame], written: Moment) -> Letter {
  claim result.key.starts_with("digest-")

  first = track.frames.find(heard[0]) else panic("the run's frames are on the track")
  last = track.frames.find(heard[heard.size - 1]) else panic("the run's frames are on the track")
  stays = track.stays()
  earlier = stays.first_where(stay => stay.first < first <= stay.last + 1).map(stay => {
    EarlierStay { since: track.frames[stay.first].time, outlasts_pass: last <= stay.last }
  })

  before = track.joined_before(first).map(last_heard => BeforePass { last_heard, stay: earlier })
  digest.write(captures, heard, stays.count(stay => first <= stay.first <= last), written, before)
}
