// Decides who is sent what, and in which order.
import smtp
import ./letter { Letter }
import ./pass { PassMail }

pub type Email = Text where smtp.Address.parse(it) is not none, "isn't an email address"

// The relay can't be used just now, for any letter.
pub data RelayError { reason: Text }

pub port Mailer {
  // Hands one letter to the relay, which may accept it for only some of the recipients, or none.
  send(letter: Letter, to: [Email]) within forever -> accepted_for(List<Email>) | failed(RelayError)
}

// Remembers what the relay has accepted, so that a run that's repeated sends only what's missing.
pub port SentLog {
  has(letter: Letter, member: Email) readonly -> Bool
  add(letter: Letter, members: [Email]) keeps within forever -> done
}

// Sends the alerts and then the digest, and returns those who have all of it. Someone whose alert
// was refused isn't sent the digest, but doesn't hold up anyone else's mail.
pub fn deliver(mail: PassMail, team: [Email]) -> List<Email> {
  // Nobody is sent anything but an alert until the relay has accepted every alert for them.
  claim before Mailer.send(letter, to) {
    mail.alerts.has(letter) or every member in to { has_every_alert(member, mail) }
  }

  // Nobody is sent a letter that the log says they have.
  claim before Mailer.send(letter, to) {
    every member in to { SentLog.has(letter, member) returned false }
  }

  // Only what the relay accepted is logged as sent.
  claim before SentLog.add(letter, members) {
    every member in members { was_accepted(letter, member) }
  }

  // Nobody is reported as having all the mail who doesn't.
  claim if succeeds {
    every member in result {
      has_every_alert(member, mail) and was_sent(mail.digest, member)
    }
  }

  var alerted = copy team
  for at, alert in mail.alerts {
    invariant every member in alerted {
      every i in 0..at { was_sent(mail.alerts[i], member) }
    }

    reached = send_once(alert, team)
    alerted.retain(member => reached.has(member))
  }

  send_once(mail.digest, alerted)
}

// Returns those in `to` who have the letter now, whether from this run or an earlier one.
fn send_once(letter: Letter, to: [Email]) -> List<Email> {
  var waiting = List<Email>(), reached = List<Email>()
  for member in to {
    if SentLog.has(letter, member) { reached.push(member) } else { waiting.push(member) }
  }

  if waiting.is_empty() { return reached }

  // The log is written last, because a second copy of an alert does less harm than none.
  accepted = send(letter, waiting)
  if not accepted.is_empty() {
    :done = SentLog.add(letter, accepted) else fail RelayError { reason: "sending was interrupted" }
  }

  to.filter(member => reached.has(member) or accepted.has(member))
}

fn send(letter: Letter, to: [Email]) -> List<Email> {
  match Mailer.send(letter, to) {
    :accepted_for(members) => members
    :failed(error) => fail error
    :timed_out | :canceled | :malformed => fail RelayError { reason: "sending was interrupted" }
  }
}

spec fn has_every_alert(member: Email, mail: PassMail) -> Bool {
  every alert in mail.alerts { was_sent(alert, member) }
}

spec fn was_sent(letter: Letter, member: Email) -> Bool {
  was_accepted(letter, member) or SentLog.has(letter, member) returned true
}

spec fn was_accepted(letter: Letter, member: Email) -> Bool {
  any Mailer.send(sent, _) returned :accepted_for(members) {
    sent == letter and members.has(member)
  }
}
