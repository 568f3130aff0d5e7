// Words what the relay refused, and reports it for the right recipients.
import io
import printf
import smtp
import ./letter { Letter }
import ./relay { Relay }

pub const not_asked = "the relay would take no more recipients"

// One line of the report on a letter.
pub data Refusal { recipients: Text, reason: Text }

// `refusals` has a line for each recipient who wasn't sent the letter. They share one if the relay
// turned down the whole letter, and none of them was given another reason than that.
pub fn share_line(refusals: [Refusal], for_letter: Text?) -> List<Refusal> {
  claim every line in result { refusals.has(line) or line.reason == for_letter }

  if for_letter is some(reason) and refusals.all(line => line.reason == reason) {
    return [Refusal { recipients: refusals.map(line => line.recipients).join(", "), reason }]
  }

  copy refusals
}

pub fn report(letter: Letter, line: Refusal) {
  io.print_error(
    "beacon-mail: \"{letter.subject}\" wasn't sent to {line.recipients}: {line.reason}"
  )
}

// Says why a conversation failed.
pub fn describe(relay: Relay, client: smtp.Client, failure: smtp.Failure) -> Text {
  match failure {
    :refused if client.stage() is :sign_in => "the relay refused the login, with code {client.code}"
    :refused => reply_text(relay, client.code, client.last_reply_text)
    :malformed => "the relay's reply made no sense"
    :no_tls => "the relay doesn't offer STARTTLS"
    :no_auth_method => "the relay doesn't offer to sign in with a password"
    :no_eight_bit | :no_utf8 | :wrong_state =>
      panic("the mail is ASCII, and the steps are in order")
  }
}

// A relay that knows the password may repeat it in any reply, and in any encoding.
pub fn reply_text(relay: Relay, code: Int, text: Str) -> Text {
  if relay.login is not none {
    return "the relay said {code} (its text is hidden, as it may repeat the password)"
  }

  "the relay said {code} {printf.replace_control_chars(text.replace("\n", " "))}"
}

// With a login, the text of a reply makes no difference to how it's reported.
pub proof fn reply_text_is_hidden(relay: Relay, code: Int, text: Str, other_text: Str) {
  require relay.login is not none

  claim reply_text(relay, code, text) == reply_text(relay, code, other_text)
}

// Nor does anything else that the relay has said, apart from its code and when it came.
pub proof fn conversation_is_hidden(
  relay: Relay,
  failure: smtp.Failure,
  a: smtp.Client,
  b: smtp.Client,
) {
  require relay.login is not none, a.code == b.code, a.stage() == b.stage()
  require failure is not :no_eight_bit | :no_utf8 | :wrong_state  // These panic.

  claim describe(relay, a, failure) == describe(relay, b, failure)
}
