// Turns a pass's captures into its mail.
import ./alert
import ./capture { Capture }
import ./digest
import ./letter { Letter }
import ./timeline

pub data PassMail { alerts: List<Letter>, digest: Letter }

// `written` is when the last of the captures was written.
pub fn mail_for(captures: [Capture], written: Moment) -> PassMail {
  claim result.alerts
    == timeline.safe_entries(timeline.merge(captures)).map(entry => alert.write(entry))

  // The digest is of every capture and their whole timeline, and counts the alerts that go with it.
  claim result.digest
    == digest.write(captures, timeline.merge(captures), result.alerts.size, written)
  claim has_distinct_keys(result)

  // No station hears safe mode without there being an alert.
  claim every capture in captures {
    every heard in capture.frames {
      if heard.mode == 4 { not result.alerts.is_empty() }
    }
  }

  frames = timeline.merge(captures)
  entries = timeline.safe_entries(frames)
  PassMail {
    alerts: entries.map(entry => alert.write(entry)),
    digest: digest.write(captures, frames, entries.size, written),
  }
}

// No letter of the pass can be taken for another in the sent log, or in a mailbox.
pub spec fn has_distinct_keys(mail: PassMail) -> Bool {
  every j in 0..mail.alerts.size {
    mail.alerts[j].key != mail.digest.key
      and every i in 0..j { mail.alerts[i].key != mail.alerts[j].key }
  }
}
