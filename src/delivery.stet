// Decides who is sent what, and in which order.
import smtp
import ./letter { Letter }
import ./pass { PassMail }

pub type Email = Text where smtp.Address.parse(it) is not none, "isn't an email address"

// The relay can't be used just now, for any letter.
pub data RelayError { reason: Text }

pub port Mailer {
  // Hands one letter to the relay, which may accept it for only some of the recipients, or none.
  send(letter: Letter, to: [Email]) within forever -> accepted_for(List<Email>) | failed(RelayError)
}

// Remembers what the relay has accepted, so that a run that's repeated sends only what's missing.
pub port SentLog {
  has(letter: Letter, member: Email) readonly -> Bool
  add(letter: Letter, members: [Email]) keeps within forever -> done
}

// Sends the alerts and then the digest, and returns those who have all of it. Someone whose alert
// was refused isn't sent the digest, but doesn't hold up anyone else's mail.
pub fn deliver(mail: PassMail, team: [Email]) -> List<Email> {
  proved require pass.has_distinct_keys(mail)

  // Nobody is sent anything but an alert until the relay has accepted every alert for them.
  claim before Mailer.send(letter, to) {
    mail.alerts.has(letter) or every member in to { has_every_alert(member, mail) }
  }

  // Nobody is sent a letter that the log says they have.
  claim before Mailer.send(letter, to) {
    every member in to { SentLog.has(letter, member) returned false }
  }

  // Only this pass's mail is sent, and only to the team. No letter goes out twice in a run, or
  // names anyone more often than the team does.
  claim before Mailer.send(letter, _) { mail.alerts.has(letter) or letter == mail.digest }
  claim before Mailer.send(letter, _) { Mailer.send(letter) never called }
  claim before Mailer.send(_, to) {
    every member in to { to.count_of(member) <= team.count_of(member) }
  }

  // Unless sending fails, everyone is offered every alert that they lack, and then the digest if
  // they have them all.
  claim if succeeds {
    every member in team {
      every alert in mail.alerts { was_offered(alert, member) }
    }
  }

  claim if succeeds {
    every member in team {
      not has_every_alert(member, mail) or was_offered(mail.digest, member)
    }
  }

  // It fails only if the relay can't be used, or a call is interrupted.
  claim succeeds or has_had_trouble()

  // Whatever the relay accepts is logged, before anything else is sent.
  claim after Mailer.send(letter, _) returned :accepted_for(members) {
    members.is_empty() or SentLog.add(letter, members) called
  }

  claim before Mailer.send(_, _) { is_log_up_to_date() }

  // Only what the relay accepted is logged as sent.
  claim before SentLog.add(letter, members) {
    every member in members { was_accepted(letter, member) }
  }

  // Nobody is reported as having all the mail who doesn't.
  claim if succeeds {
    every member in result {
      has_every_alert(member, mail) and was_sent(mail.digest, member)
    }
  }

  // Nor is anyone left out who does.
  claim if succeeds {
    every member in team {
      not has_every_alert(member, mail) or not was_sent(mail.digest, member) or result.has(member)
    }
  }

  var alerted = copy team
  for at, alert in mail.alerts {
    invariant every member in alerted {
      every i in 0..at { was_sent(mail.alerts[i], member) }
    }

    invariant every member in team {
      every i in 0..at { was_offered(mail.alerts[i], member) }
    }

    invariant every member in team {
      alerted.has(member) or any i in 0..at { not was_sent(mail.alerts[i], member) }
    }

    invariant every member in alerted { alerted.count_of(member) <= team.count_of(member) }

    // Only earlier alerts have been sent or looked up, so later calls can't change what's known.
    invariant every Mailer.send(sent, _) returned _ {
      any i in 0..at { sent == mail.alerts[i] }
    }

    invariant every SentLog.has(asked, _) returned _ {
      any i in 0..at { asked == mail.alerts[i] }
    }

    invariant is_log_up_to_date()

    reached = send_once(alert, team)
    alerted.retain(member => reached.has(member))
  }

  send_once(mail.digest, alerted)
}

// Returns those in `to` who have the letter now, whether from this run or an earlier one.
fn send_once(letter: Letter, to: [Email]) -> List<Email> {
  claim if succeeds {
    every member in result { to.has(member) and was_sent(letter, member) }
  }

  claim if succeeds {
    every member in to { was_offered(letter, member) }
  }

  claim if succeeds {
    every member in to { not was_sent(letter, member) or result.has(member) }
  }

  claim every SentLog.has(asked, _) returned _ { asked == letter }
  claim every Mailer.send(sent, _) returned _ { sent == letter }

  var waiting = List<Email>(), reached = List<Email>()
  for at, member in to {
    invariant every other in reached { to.has(other) and SentLog.has(letter, other) returned true }
    invariant every other: Email { waiting.count_of(other) <= to[..at].count_of(other) }
    invariant every i in 0..at {
      waiting.has(to[i]) or SentLog.has(letter, to[i]) returned true
    }

    if SentLog.has(letter, member) { reached.push(member) } else { waiting.push(member) }
  }

  if waiting.is_empty() { return reached }

  // The log is written last, because a second copy of an alert does less harm than none.
  accepted = send(letter, waiting)
  prove every member in accepted { was_accepted(letter, member) }
  prove every member in waiting { was_offered(letter, member) }
  if not accepted.is_empty() {
    :done = SentLog.add(letter, accepted) else fail RelayError { reason: "sending was interrupted" }
  }

  to.filter(member => reached.has(member) or accepted.has(member))
}

fn send(letter: Letter, to: [Email]) -> List<Email> {
  match Mailer.send(letter, to) {
    :accepted_for(members) => members
    :failed(error) => fail error
    :timed_out | :canceled | :malformed => fail RelayError { reason: "sending was interrupted" }
  }
}

spec fn has_every_alert(member: Email, mail: PassMail) -> Bool {
  every alert in mail.alerts { was_sent(alert, member) }
}

spec fn was_sent(letter: Letter, member: Email) -> Bool {
  was_accepted(letter, member) or SentLog.has(letter, member) returned true
}

spec fn was_accepted(letter: Letter, member: Email) -> Bool {
  any Mailer.send(sent, _) returned :accepted_for(members) {
    sent == letter and members.has(member)
  }
}

// The relay was asked to take the letter for this member, unless the log said that they have it.
spec fn was_offered(letter: Letter, member: Email) -> Bool {
  SentLog.has(letter, member) returned true
    or any Mailer.send(sent, to) returned _ { sent == letter and to.has(member) }
}

spec fn is_log_up_to_date() -> Bool {
  every Mailer.send(letter, _) returned answer {
    if answer is :accepted_for(members) {
      members.is_empty() or SentLog.add(letter, members) returned :done
    }
  }
}

spec fn has_had_trouble() -> Bool {
  (any Mailer.send(_, _) returned answer { answer is not :accepted_for(_) })
    or any SentLog.add(_, _) returned answer { answer is not :done }
}
