// Turns a letter into the text of an email.
import smtp
import ./delivery { Email }
import ./letter { Letter }

// The Message-ID is made from the letter's key, so that a mailbox can hide a second copy.
pub fn compose(letter: Letter, sender: Email, to: [Email]) -> Text {
  mail = smtp.Mail {
    sender: mailbox_of(sender),
    to: to.map(member => mailbox_of(member)),
    subject: letter.subject,
    text: letter.body,
    headers: [smtp.Header { name: "Auto-Submitted", value: "auto-generated" }],
  }

  var message = ""
  mail.write(Clock.now(), letter.key, edit message) catch e { panic("a letter is valid: {e}") }
  message
}

pub fn address_of(email: Email) -> smtp.Address {
  smtp.Address.parse(email) else panic("an Email is a valid address")
}

fn mailbox_of(email: Email) -> smtp.Mailbox {
  smtp.Mailbox { name: "", address: address_of(email) }
}
