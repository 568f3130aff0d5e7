// Turns a pass's captures into its mail.
import ./alert
import ./capture { Capture }
import ./digest
import ./letter { Letter }
import ./timeline

pub data PassMail { alerts: List<Letter>, digest: Letter }

pub fn mail_for(captures: [Capture], now: Moment) -> PassMail {
  claim result.alerts
    == timeline.safe_entries(timeline.merge(captures)).map(entry => alert.write(entry))

  claim has_distinct_keys(result)

  frames = timeline.merge(captures)
  entries = timeline.safe_entries(frames)
  PassMail {
    alerts: entries.map(entry => alert.write(entry)),
    digest: digest.write(captures, frames, entries.size, now),
  }
}

// No letter of the pass can be taken for another in the sent log, or in a mailbox.
pub spec fn has_distinct_keys(mail: PassMail) -> Bool {
  every j in 0..mail.alerts.size {
    mail.alerts[j].key != mail.digest.key
      and every i in 0..j { mail.alerts[i].key != mail.alerts[j].key }
  }
}
