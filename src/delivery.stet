// Decides who is sent what, and in which order.
import smtp
import ./letter { Letter }
import ./pass { PassMail }

pub type Email = Text where smtp.Address.parse(it) is not none, "isn't an email address"

// The relay can't be used just now, for any letter.
pub data RelayError { reason: Text }

pub port Mailer {
  // Hands one letter to the relay, which may accept it for only some of the recipients, or none.
  send(letter: Letter, to: [Email]) within forever -> accepted_for(List<Email>) | failed(RelayError)
}

// Sends the alerts and then the digest, and returns those who have all of it. Someone whose alert
// was refused isn't sent the digest, but doesn't hold up anyone else's mail.
pub fn deliver(mail: PassMail, team: [Email]) -> List<Email> {
  // Nobody is sent anything but an alert until the relay has accepted every alert for them.
  claim before Mailer.send(letter, to) {
    mail.alerts.has(letter) or every member in to { has_every_alert(member, mail) }
  }

  claim if succeeds {
    every member in result { was_sent(mail.digest, member) }
  }

  var alerted = copy team
  for at, alert in mail.alerts {
    invariant every member in alerted {
      every i in 0..at { was_sent(mail.alerts[i], member) }
    }

    reached = send(alert, team)
    alerted.retain(member => reached.has(member))
  }

  send(mail.digest, alerted)
}

fn send(letter: Letter, to: [Email]) -> List<Email> {
  if to.is_empty() { return [] }
  match Mailer.send(letter, to) {
    :accepted_for(members) => members
    :failed(error) => fail error
    :timed_out | :canceled | :malformed => fail RelayError { reason: "sending was interrupted" }
  }
}

spec fn has_every_alert(member: Email, mail: PassMail) -> Bool {
  every alert in mail.alerts { was_sent(alert, member) }
}

spec fn was_sent(letter: Letter, member: Email) -> Bool {
  any Mailer.send(sent, _) returned :accepted_for(members) {
    sent == letter and members.has(member)
  }
}
