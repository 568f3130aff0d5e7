// Hands each letter to the relay, and works out whom it was accepted for.
import smtp
import tls { Tls }
import ./delivery { Email, Mailer, RelayError }
import ./letter { Letter }
import ./login { Login }
import ./message
import ./refusal { Refusal }
import ./relay { Relay, Session }
import ./transcript { Transcript }

pub data RelayMailer { relay: Relay }

pub RelayMailer is Mailer {
  fn send(self, letter: Letter, to: [Email]) -> Mailer.send {
    accepted = hand_over(@relay, letter, to) catch e { return :failed(e) }
    :accepted_for(accepted)
  }
}

// Returns the recipients that the relay accepted the letter for, and reports the others.
fn hand_over(relay: Relay, letter: Letter, to: [Email]) -> List<Email> {
  // The password is only handed over once the connection is encrypted.
  claim before Login.sign_in(_, _, _) { Tls.connect returned :secured }

  // It prints only the transcript, and refusals with the reasons that are worded for this Relay.
  claim never uses Log except [refusal.report, Transcript.show]
  claim never uses Stdout
  claim before refusal.report(_, line) { is_worded_for(relay, line.reason) }

  // So it is with a refusal that ends the run.
  claim before Session.error(_, reason) {
    Session.run never returned _ or is_worded_for(relay, reason)
  }

  claim if fails RelayError(error) {
    after Session.run(_, _, _, _) returned _ { Session.error returned error }
  }

  // The transcript is silent unless it was asked for, and with a login it hides each reply's text.
  claim before Transcript.show(shown, _) { relay.is_verbose or shown.detail is :nothing }
  claim before transcript.reply_line(detail, _) { relay.login is none or detail is not :everything }

  // A recipient only counts if the conversation ended with the message accepted.
  claim if succeeds {
    every member in result { to.has(member) }
  }

  claim if succeeds and not result.is_empty() { Session.run returned none }

  var session = relay.open_session(to)
  ending = session.run(relay, letter.subject, message.compose(letter, relay.sender, to))
  for_letter = reason_for_letter(relay, session, ending)

  // The reply that ended it may have been for just one of them, so anyone's own reason comes first.
  var accepted = List<Email>(), refusals = List<Refusal>()
  for index, member in to {
    match reason_for_recipient(relay, session, index) else for_letter {
      some(reason) => refusals.push(Refusal { recipients: member, reason })
      none => accepted.push(member)
    }
  }

  for line in refusal.share_line(refusals, for_letter) { refusal.report(letter, line) }
  accepted
}

// Says why the letter went to nobody, if so. Fails if the relay can't be used for other letters.
fn reason_for_letter(relay: Relay, session: Session, ending: smtp.Failure?) -> Text? {
  failure = try ending
  reason = refusal.describe(relay, session.client, failure)
  if not session.is_letter_refused(failure) { fail session.error(reason) }

  reason
}

// Says why the recipient at `index` was turned down, if they were.
fn reason_for_recipient(relay: Relay, session: Session, index: Int) -> Text? {
  reply = try session.client.refusals.first_where(reply => reply.index == index)
  if not session.was_asked_about(index) { return refusal.not_asked }

  refusal.reply_text(relay, reply.raw_code, reply.text)
}

spec fn is_worded_for(relay: Relay, reason: Str) -> Bool {
  reason == refusal.not_asked
    or (any refusal.describe(used, _, _) returned text {
      text == reason and (used.login is none) == (relay.login is none)
    })
    or any refusal.reply_text(used, _, _) returned text {
      text == reason and (used.login is none) == (relay.login is none)
    }
}
