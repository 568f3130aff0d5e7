// Hands letters to an SMTP relay, over one connection for each.
import io
import net
import printf
import settings
import smtp
import tasks
import tls { Tls }
import ./delivery { Email, Mailer, RelayError }
import ./letter { Letter }
import ./login { Login }
import ./message { address_of }
import ./transcript { Detail, Transcript }

const reply_timeout = 1m

// The relay already has the mail by then, so giving up early invites a second copy (RFC 5321).
const final_reply_timeout = 10m

const not_asked = "the relay would take no more recipients"

pub type Encryption = starttls | implicit | off

// The relay is greeted with the sender's domain, which has stricter rules there than in an address.
pub type Sender = Email where has_host_name(it), "its domain isn't a host name"

fn has_host_name(sender: Str) -> Bool {
  address = smtp.Address.parse(sender) else return false
  smtp.Client.new(domain_of(sender), address, [address], smtp.Options {}) is not none
}

pub data Relay {
  address: settings.Peer,
  encryption: Encryption,
  login: Login?,
  sender: Sender,
  is_verbose: Bool,
}

pub Relay is Mailer {
  fn send(self, letter: Letter, to: [Email]) -> Mailer.send {
    accepted = @hand_over(letter, to) catch e { return :failed(e) }
    :accepted_for(accepted)
  }
}

// Returns the recipients that the relay accepted the letter for, and reports the others.
fn Relay.hand_over(self, letter: Letter, to: [Email]) -> List<Email> {
  // The password is only handed over once the connection is encrypted.
  claim before Login.sign_in(_, _, _) { Tls.connect returned :secured }

  // It prints only the transcript, and refusals with the reasons that this Relay words.
  claim never uses Log except [report_refusal, Transcript.show]
  claim never uses Stdout
  claim before report_refusal(_, _, reason) { is_worded_by(self, reason) }

  // So it is with a refusal that ends the run.
  claim before Session.error(_, reason) {
    Session.run never returned _ or is_worded_by(self, reason)
  }

  claim if fails RelayError(error) {
    after Session.run(_, _, _, _) returned _ { Session.error returned error }
  }

  // The transcript is silent unless it was asked for, and with a login it hides each reply's text.
  claim before Transcript.show(shown, _) { @is_verbose or shown.detail is :nothing }
  claim before transcript.reply_line(detail, _) { @login is none or detail is not :everything }

  // A recipient only counts if the conversation ended with the message accepted.
  claim if succeeds {
    every member in result { to.has(member) }
  }

  claim if succeeds and not result.is_empty() { Session.run returned none }

  var session = @open_session(to)
  ending = session.run(self, letter.subject, message.compose(letter, @sender, to))
  if ending is some(failure) {
    reason = @describe(session.client, failure)
    if not session.is_letter_refused(failure) { fail session.error(reason) }

    // That reply may have been for just one of them, so anyone's own refusal comes first.
    if session.client.refusals.all(refusal => @refusal_of(session, refusal.index) == reason) {
      report_refusal(letter, to.join(", "), reason)
    } else {
      for index, member in to {
        report_refusal(letter, member, @refusal_of(session, index) else reason)
      }
    }

    return []
  }

  var accepted = List<Email>()
  for index, member in to {
    if @refusal_of(session, index) is some(reason) {
      report_refusal(letter, member, reason)
    } else {
      accepted.push(member)
    }
  }

  accepted
}

// Says why the recipient at `index` was turned down, if they were.
fn Relay.refusal_of(self, session: Session, index: Int) -> Text? {
  refusal = try session.client.refusals.first_where(refusal => refusal.index == index)

  // Once the relay has too many recipients, the client makes up a reply for those that are left.
  if index >= session.asked_count { return not_asked }

  @reply_text(refusal.raw_code, refusal.text)
}

spec fn is_worded_by(mailer: Relay, reason: Str) -> Bool {
  reason == not_asked
    or (any Relay.describe(relay, _, _) returned text {
      text == reason and (relay.login is none) == (mailer.login is none)
    })
    or any Relay.reply_text(relay, _, _) returned text {
      text == reason and (relay.login is none) == (mailer.login is none)
    }
}

fn report_refusal(letter: Letter, recipients: Str, reason: Str) {
  io.print_error("beacon-mail: \"{letter.subject}\" wasn't sent to {recipients}: {reason}")
}

// A relay that knows the password may repeat it in any reply, and in any encoding.
fn Relay.reply_text(self, code: Int, text: Str) -> Text {
  if @login is not none {
    return "the relay said {code} (its text is hidden, as it may repeat the password)"
  }

  "the relay said {code} {printf.replace_control_chars(text.replace("\n", " "))}"
}

fn domain_of(address: Str) -> Str {
  address.cut_last('@').1 else panic("an address has a domain")
}

type Session {
  connection: net.Conn,
  client: smtp.Client,
  transcript: Transcript,
  is_encrypted: Bool,
  asked_count: Int = 0,  // how many of the recipients the relay has been asked about
  is_message_complete: Bool = false,
}

fn Relay.detail(self) -> Detail {
  if not @is_verbose { :nothing } else if @login is none { :everything } else { :codes }
}

fn Relay.open_session(self, to: [Email]) -> Session {
  options = smtp.Options {
    start_tls: if @encryption is :starttls { :required } else { :never },
    implicit_tls: @encryption is :implicit,
    sign_in: if @login is none { :never } else { :password },
  }

  client = smtp.Client.new(
    domain_of(@sender),
    address_of(@sender),
    to.map(member => address_of(member)),
    options,
  ) else panic("a Sender's domain is a host name, and a letter has a recipient")
  transcript = Transcript(@detail())
  transcript.show_connecting(@address)
  connection = net.connect(@address.host, @address.port) catch e {
    fail RelayError { reason: "can't reach the relay: {e}" }
  }

  if @encryption is :implicit { secure(connection, @address, transcript) }
  Session { connection, client, transcript, is_encrypted: @encryption is :implicit }
}

fn secure(connection: net.Conn, address: settings.Peer, transcript: Transcript) {
  reason = match Tls.connect(connection, address.host, [], none, none) {
    :secured => return transcript.show_encrypted()
    :refused(problem) => "{problem.message()}"
    :timed_out | :canceled | :malformed => "the handshake didn't finish"
  }

  fail RelayError { reason: "can't secure the connection: {reason}" }
}

// Holds the SMTP conversation. Returns none if the relay accepted the message for anyone.
fn Session.run(edit self, relay: Relay, subject: Str, message: Str) -> smtp.Failure? {
  var out = List<u8>(), step: smtp.Step = :need_input
  loop {
    match step {
      :need_input => {
        reply = @exchange(out)
        out.clear()
        step = @client.read(reply, edit out)

        // What the client writes as it fails is never sent.
        if step is :need_input {
          @transcript.show_commands(out)
          @asked_count += out.split('\n').list().count(line => line.starts_with("RCPT "))
        }
      }
      :start_tls => {
        secure(@connection, relay.address, @transcript)
        @is_encrypted = true
        step = @client.confirm_tls(edit out)
        @transcript.show_commands(out)
      }
      :sign_in => {
        if not @is_encrypted { panic("the client only signs in over TLS") }
        credentials = relay.login else panic("the client only signs in if there's a login")
        step = credentials.sign_in(edit @client, edit out)
        @transcript.show_credentials(is_auth_plain: out.starts_with("AUTH PLAIN "))
      }
      :send_body => {
        if not @client.write_data(message, edit out) { panic("the client asked for the message") }
        step = @client.end_data(edit out)
        @is_message_complete = true
        @transcript.show_message(subject)
      }
      :sent | :partly_sent => break
      :failed(failure) => {
        @transcript.show_unfinished_line()
        return failure
      }
    }
  }

  @transcript.show_unfinished_line()
  @transcript.show_commands(out)
  @connection.add(out) catch _ {}  // This is only the QUIT, and the mail is sent without it.
  none
}

// Sends the commands, if there are any, and returns the next bytes from the relay.
fn Session.exchange(edit self, commands: [u8]) -> List<u8> {
  timeout = if @is_message_complete { final_reply_timeout } else { reply_timeout }
  reply = tasks.limit_waits(timeout, () => {
    if not commands.is_empty() { @connection.add(commands) }
    @connection.next()
  }) catch e {
    @transcript.show_unfinished_line()
    fail @error("lost contact with the relay: {e}")
  }

  bytes = reply else {
    @transcript.show_unfinished_line()
    fail @error("the relay closed the connection")
  }

  @transcript.show_received(bytes)
  bytes
}

// Whether the relay turned down this letter or its recipients, and so may still take others.
fn Session.is_letter_refused(self, failure: smtp.Failure) -> Bool {
  is_about_letter = @client.stage() is :recipients | :data | :body | :end_of_data
  failure is :refused and is_about_letter and @client.code >= 400
}

fn Session.error(self, reason: Str) -> RelayError {
  doubt = if @is_message_complete { ", so the last mail may or may not have been sent" } else { "" }
  RelayError { reason: "{reason}{doubt}" }
}

fn Relay.describe(self, client: smtp.Client, failure: smtp.Failure) -> Text {
  match failure {
    :refused if client.stage() is :sign_in => "the relay refused the login, with code {client.code}"
    :refused => @reply_text(client.code, client.last_reply_text)
    :malformed => "the relay's reply made no sense"
    :no_tls => "the relay doesn't offer STARTTLS"
    :no_auth_method => "the relay doesn't offer to sign in with a password"
    :no_eight_bit | :no_utf8 | :wrong_state =>
      panic("the mail is ASCII, and the steps are in order")
  }
}

// With a login, the text of a reply makes no difference to how it's reported.
pub proof fn reply_text_is_hidden(relay: Relay, code: Int, text: Str, other_text: Str) {
  require relay.login is not none

  claim relay.reply_text(code, text) == relay.reply_text(code, other_text)
}

// Nor does anything else that the relay has said, apart from its code and when it came.
pub proof fn conversation_is_hidden(
  relay: Relay,
  failure: smtp.Failure,
  a: smtp.Client,
  b: smtp.Client,
) {
  require relay.login is not none, a.code == b.code, a.stage() == b.stage()
  require failure is not :no_eight_bit | :no_utf8 | :wrong_state  // These panic.

  claim relay.describe(a, failure) == relay.describe(b, failure)
}
