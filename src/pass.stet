// Turns a pass's captures into its mail.
import ./alert
import ./capture { Capture }
import ./digest
import ./letter { Letter }
import ./timeline

pub data PassMail { alerts: List<Letter>, digest: Letter }

pub fn mail_for(captures: [Capture], now: Moment) -> PassMail {
  claim result.alerts
    == timeline.safe_entries(timeline.merge(captures)).map(entry => alert.write(entry))

  frames = timeline.merge(captures)
  entries = timeline.safe_entries(frames)
  PassMail {
    alerts: entries.map(entry => alert.write(entry)),
    digest: digest.write(captures, frames, entries.size, now),
  }
}
