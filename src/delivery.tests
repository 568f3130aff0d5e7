// Accepts every letter for everyone, apart from the pairs of key and recipient in `refused`.
type FakeMailer { refused: List<(Text, Text)> = [], inbox: List<Text> = [] }

FakeMailer is Mailer {
  fn send(edit self, letter: Letter, to: [Email]) -> Mailer.send {
    accepted = to.filter(member => not @refused.has((letter.key, member)))
    for member in accepted { @inbox.push("{letter.key} {member}") }
    :accepted_for(accepted)
  }
}

type FakeLog { entries: List<(Text, Text)> = [] }

FakeLog is SentLog {
  fn has(self, letter: Letter, member: Email) -> Bool { @entries.has((letter.key, member)) }

  fn add(edit self, letter: Letter, members: [Email]) -> SentLog.add {
    for member in members { @entries.push((letter.key, member)) }
    :done
  }
}

with Mailer = FakeMailer {}, SentLog = FakeLog {}

const ann = "ann@example.com"
const bo = "bo@example.com"
const team: List<Email> = [ann, bo]

fn letter_of(key: Str) -> Letter { Letter { key, subject: key, body: "" } }

fn pass_mail(alert_count: Int) -> PassMail {
  PassMail {
    alerts: List.filled_by(alert_count, i => letter_of("alert-{i}")),
    digest: letter_of("digest"),
  }
}

test "each alert is sent once, before the digest" {
  mail = pass_mail(each(0..4))
  expect deliver(mail, team) == team
  expect Mailer.send.calls.map(call => call.args.letter) == mail.alerts + [mail.digest]
  expect before Mailer.send(letter, _) {
    letter != mail.digest or mail.alerts.all(alert => Mailer.send(alert) returned :accepted_for(_))
  }
}

test "someone whose alert is refused gets the other alerts, but no digest" {
  Mailer.refused = [("alert-0", bo)]
  expect deliver(pass_mail(2), team) == [ann]
  expect Mailer.inbox == ["alert-0 {ann}", "alert-1 {ann}", "alert-1 {bo}", "digest {ann}"]
}

test "an alert that is refused for everyone holds back the digest" {
  Mailer.refused = [("alert-1", ann), ("alert-1", bo)]
  expect deliver(pass_mail(2), team) == []
  expect Mailer.send(letter_of("digest")) never called
}

test "sending stops when the relay can't be used" {
  Mailer.send.answer_next(:failed(RelayError { reason: "down" }))
  expect deliver(pass_mail(2), team) fails RelayError { reason: "down" }
  expect Mailer.send.calls.size == 1
}

type LetterIndex = Int where 0 <= it <= 3

test "after any refusals, a last run leaves everyone with each letter once, and the digest last" (
  runs: List<List<(LetterIndex, Bool)>>,
) {
  mail = pass_mail(3)
  keys = (mail.alerts + [mail.digest]).map(letter => letter.key)
  for refusals in runs {
    Mailer.refused =
      refusals.map(((index, is_ann)) => (keys[index], team[if is_ann { 0 } else { 1 }]))
    _ = deliver(mail, team)
  }

  Mailer.refused = []
  expect deliver(mail, team) == team
  for member in team {
    received = Mailer.inbox.filter(line => line.ends_with(member))
    expect received.sorted() == keys.map(key => "{key} {member}")
    expect received.last() == "digest {member}"
  }
}

test "each letter is logged for those it was accepted for, before the next is sent" {
  Mailer.send.answer_next(:accepted_for([ann]))
  Mailer.send.answer_next(each(:failed(RelayError { reason: "down" }), :malformed))
  expect deliver(pass_mail(2), team) fails RelayError { .. }
  expect SentLog.entries == [("alert-0", ann)]
}
