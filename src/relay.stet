// Holds the SMTP conversation with the relay, over one connection for each letter.
import net
import settings
import smtp
import tasks
import tls { Tls }
import ./delivery { Email, RelayError }
import ./login { Login }
import ./message { address_of }
import ./transcript { Detail, Transcript }

const reply_timeout = 1m

// The relay already has the mail by then, so giving up early invites a second copy (RFC 5321).
const final_reply_timeout = 10m

pub type Encryption = starttls | implicit | off

// The relay is greeted with the sender's domain, which has stricter rules there than in an address.
pub type Sender = Email where has_host_name(it), "its domain isn't a host name"

fn has_host_name(sender: Str) -> Bool {
  address = smtp.Address.parse(sender) else return false
  smtp.Client.new(domain_of(sender), address, [address], smtp.Options {}) is not none
}

pub data Relay {
  address: settings.Peer,
  encryption: Encryption,
  login: Login?,
  sender: Sender,
  is_verbose: Bool,
}

fn domain_of(address: Str) -> Str {
  address.cut_last('@').1 else panic("an address has a domain")
}

pub type Session {
  connection: net.Conn,
  pub readonly client: smtp.Client,
  transcript: Transcript,
  is_encrypted: Bool,
  asked_count: Int = 0,  // how many of the recipients the relay has been asked about
  is_message_complete: Bool = false,
}

fn Relay.detail(self) -> Detail {
  if not @is_verbose { :nothing } else if @login is none { :everything } else { :codes }
}

pub fn Relay.open_session(self, to: [Email]) -> Session {
  options = smtp.Options {
    start_tls: if @encryption is :starttls { :required } else { :never },
    implicit_tls: @encryption is :implicit,
    sign_in: if @login is none { :never } else { :password },
  }

  client = smtp.Client.new(
    domain_of(@sender),
    address_of(@sender),
    to.map(member => address_of(member)),
    options,
  ) else panic("a Sender's domain is a host name, and a letter has a recipient")
  transcript = Transcript(@detail())
  transcript.show_connecting(@address)
  connection = net.connect(@address.host, @address.port) catch e {
    fail RelayError { reason: "can't reach the relay: {e}" }
  }

  if @encryption is :implicit { secure(connection, @address, transcript) }
  Session { connection, client, transcript, is_encrypted: @encryption is :implicit }
}

fn secure(connection: net.Conn, address: settings.Peer, transcript: Transcript) {
  reason = match Tls.connect(connection, address.host, [], none, none) {
    :secured => return transcript.show_encrypted()
    :refused(problem) => "{problem.message()}"
    :timed_out | :canceled | :malformed => "the handshake didn't finish"
  }

  fail RelayError { reason: "can't secure the connection: {reason}" }
}

// `quit` is the command that's left to send.
type Ending = sent(quit: List<u8>) | failed(smtp.Failure) | cut_off(CutOff)

// The connection ended, or the relay fell silent, before the conversation was over.
data CutOff { reason: Text }

// Holds the SMTP conversation. Returns none if the relay accepted the message for anyone.
pub fn Session.run(edit self, relay: Relay, subject: Str, message: Str) -> smtp.Failure? {
  ending = @converse(relay, subject, message) catch CutOff(cut) { Ending.cut_off(cut) }
  @transcript.show_unfinished_line()
  match ending {
    :sent(quit) => {
      @transcript.show_commands(quit)
      @connection.add(quit) catch _ {}  // The mail is sent without it.
      none
    }
    :failed(failure) => failure
    :cut_off(cut) => fail @error(cut.reason)
  }
}

// Takes each step that the client asks for. `out` holds what's to be sent next.
fn Session.converse(edit self, relay: Relay, subject: Str, message: Str) -> Ending {
  var out = List<u8>(), step: smtp.Step = :need_input
  loop {
    step = match step {
      :need_input => @read_reply(edit out)
      :start_tls => @start_tls(relay, edit out)
      :sign_in => @sign_in(relay, edit out)
      :send_body => @write_message(subject, message, edit out)
      :sent | :partly_sent => return :sent(out)
      :failed(failure) => return :failed(failure)
    }
  }
}

fn Session.read_reply(edit self, edit out: List<u8>) -> smtp.Step {
  reply = @exchange(out)
  @transcript.show_received(reply)
  out.clear()
  step = @client.read(reply, edit out)

  // What the client writes as it fails is never sent.
  if step is :need_input { @note_commands(out) }
  step
}

fn Session.start_tls(edit self, relay: Relay, edit out: List<u8>) -> smtp.Step {
  secure(@connection, relay.address, @transcript)
  @is_encrypted = true
  step = @client.confirm_tls(edit out)
  @note_commands(out)
  step
}

fn Session.sign_in(edit self, relay: Relay, edit out: List<u8>) -> smtp.Step {
  if not @is_encrypted { panic("the client only signs in over TLS") }
  credentials = relay.login else panic("the client only signs in if there's a login")
  step = credentials.sign_in(edit @client, edit out)
  @transcript.show_credentials(is_auth_plain: out.starts_with("AUTH PLAIN "))
  step
}

fn Session.write_message(edit self, subject: Str, message: Str, edit out: List<u8>) -> smtp.Step {
  if not @client.write_data(message, edit out) { panic("the client asked for the message") }
  @is_message_complete = true
  @transcript.show_message(subject)
  @client.end_data(edit out)
}

// Sends the commands, if there are any, and returns the next bytes from the relay.
fn Session.exchange(edit self, commands: [u8]) -> List<u8> {
  timeout = if @is_message_complete { final_reply_timeout } else { reply_timeout }
  reply = tasks.limit_waits(timeout, () => {
    if not commands.is_empty() { @connection.add(commands) }
    @connection.next()
  }) catch e {
    fail CutOff { reason: "lost contact with the relay: {e}" }
  }

  reply else fail CutOff { reason: "the relay closed the connection" }
}

fn Session.note_commands(edit self, commands: [u8]) {
  @transcript.show_commands(commands)

  // Once the relay has too many recipients, the client stops asking, and makes up a refusal for
  // each one that's left. Those look like the relay's own, so only its RCPT commands tell them
  // apart.
  @asked_count += commands.split('\n').list().count(line => line.starts_with("RCPT "))
}

// The client asks about the recipients in order.
pub fn Session.was_asked_about(self, index: Int) -> Bool { index < @asked_count }

// Whether the relay turned down this letter or its recipients, and so may still take others.
pub fn Session.is_letter_refused(self, failure: smtp.Failure) -> Bool {
  is_about_letter = @client.stage() is :recipients | :data | :body | :end_of_data
  failure is :refused and is_about_letter and @client.code >= 400
}

pub fn Session.error(self, reason: Str) -> RelayError {
  doubt = if @is_message_complete { ", so the last mail may or may not have been sent" } else { "" }
  RelayError { reason: "{reason}{doubt}" }
}
