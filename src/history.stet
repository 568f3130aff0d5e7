// Remembers the spacecraft between passes, so that each stay in safe mode has one alert.
import ./alert
import ./frame { Frame }
import ./letter { Letter }
import ./timeline { EntryId, SafeEntry }
import ./track { Stay, Track, are_within_an_hour }

pub type History {
  track: Track = Track {},
  alerts: Map<Frame, AlertLetter> = Map(),  // by the frame that each one reported
}

type AlertLetter = Letter where it.key.starts_with("alert-")

data Alert { reported: Frame, letter: AlertLetter }

pub fn History.new() -> History { History {} }

// Records a run's frames and alerts, and returns the alerts.
fn History.add_frames(edit self, heard: [Frame]) -> List<Letter> {
  @track.add(heard)
  alerts = @alerts_near(Set.of(heard))
  for sent in alerts { @alerts[sent.reported] = sent.letter }
  alerts.map(sent => sent.letter)
}

// Returns the alert of each stay that holds one of these frames or lies next to one, oldest first.
fn History.alerts_near(self, heard: Set<Frame>) -> List<Alert> {
  var alerts = List<Alert>(), keys = Set<Text>()
  for stay in @track.stays() {
    if not @track.is_near(stay, heard) { continue }

    // An entry is known by its time and the mode before, which stays within one second can share.
    found = @alert_of(stay)
    if not keys.has(found.letter.key) {
      keys.add(found.letter.key)
      alerts.push(found)
    }
  }

  alerts
}

fn History.alert_of(self, stay: Stay) -> Alert {
  for at in stay.first..=stay.last {
    reported = @track.frames[at]
    if @alerts.get(reported) is some(letter) { return Alert { reported, letter } }
  }

  first = @track.frames[stay.first]
  Alert { reported: first, letter: new_alert(@track.joined_before(stay.first), first) }
}

fn new_alert(before: Frame?, first: Frame) -> AlertLetter {
  if before is some(last_heard) and not are_within_an_hour(last_heard, first) {
    return alert.write_after_silence(last_heard, first)
  }

  id = EntryId { time: first.time, mode_before: before?.mode }
  alert.write(SafeEntry { id, flags: first.flags })
}
