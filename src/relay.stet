// Holds the SMTP conversation with the relay, over one connection for each letter.
import net
import settings
import smtp
import tasks
import tls { Tls }
import ./delivery { Email, RelayError }
import ./login { Login }
import ./message { address_of }
import ./transcript { Detail, Transcript }

const reply_timeout = 1m

// The relay already has the mail by then, so giving up early invites a second copy (RFC 5321).
const final_reply_timeout = 10m

pub type Encryption = starttls | implicit | off

// The relay is greeted with the sender's domain, which has stricter rules there than in an address.
pub type Sender = Email where has_host_name(it), "its domain isn't a host name"

fn has_host_name(sender: Str) -> Bool {
  address = smtp.Address.parse(sender) else return false
  smtp.Client.new(domain_of(sender), address, [address], smtp.Options {}) is not none
}

pub data Relay {
  address: settings.Peer,
  encryption: Encryption,
  login: Login?,
  sender: Sender,
  is_verbose: Bool,
}

fn domain_of(address: Str) -> Str {
  address.cut_last('@').1 else panic("an address has a domain")
}

pub type Session {
  connection: net.Conn,
  pub readonly client: smtp.Client,
  transcript: Transcript,
  is_encrypted: Bool,
  asked_count: Int = 0,  // how many of the recipients the relay has been asked about
  is_message_complete: Bool = false,
}

fn Relay.detail(self) -> Detail {
  if not @is_verbose { :nothing } else if @login is none { :everything } else { :codes }
}

pub fn Relay.open_session(self, to: [Email]) -> Session {
  options = smtp.Options {
    start_tls: if @encryption is :starttls { :required } else { :never },
    implicit_tls: @encryption is :implicit,
    sign_in: if @login is none { :never } else { :password },
  }

  client = smtp.Client.new(
    domain_of(@sender),
    address_of(@sender),
    to.map(member => address_of(member)),
    options,
  ) else panic("a Sender's domain is a host name, and a letter has a recipient")
  transcript = Transcript(@detail())
  transcript.show_connecting(@address)
  connection = net.connect(@address.host, @address.port) catch e {
    fail RelayError { reason: "can't reach the relay: {e}" }
  }

  if @encryption is :implicit { secure(connection, @address, transcript) }
  Session { connection, client, transcript, is_encrypted: @encryption is :implicit }
}

fn secure(connection: net.Conn, address: settings.Peer, transcript: Transcript) {
  reason = match Tls.connect(connection, address.host, [], none, none) {
    :secured => return transcript.show_encrypted()
    :refused(problem) => "{problem.message()}"
    :timed_out | :canceled | :malformed => "the handshake didn't finish"
  }

  fail RelayError { reason: "can't secure the connection: {reason}" }
}

// Holds the SMTP conversation. Returns none if the relay accepted the message for anyone.
pub fn Session.run(edit self, relay: Relay, subject: Str, message: Str) -> smtp.Failure? {
  var out = List<u8>(), step: smtp.Step = :need_input
  loop {
    match step {
      :need_input => {
        reply = @exchange(out)
        out.clear()
        step = @client.read(reply, edit out)

        // What the client writes as it fails is never sent.
        if step is :need_input {
          @transcript.show_commands(out)
          @asked_count += out.split('\n').list().count(line => line.starts_with("RCPT "))
        }
      }
      :start_tls => {
        secure(@connection, relay.address, @transcript)
        @is_encrypted = true
        step = @client.confirm_tls(edit out)
        @transcript.show_commands(out)
      }
      :sign_in => {
        if not @is_encrypted { panic("the client only signs in over TLS") }
        credentials = relay.login else panic("the client only signs in if there's a login")
        step = credentials.sign_in(edit @client, edit out)
        @transcript.show_credentials(is_auth_plain: out.starts_with("AUTH PLAIN "))
      }
      :send_body => {
        if not @client.write_data(message, edit out) { panic("the client asked for the message") }
        step = @client.end_data(edit out)
        @is_message_complete = true
        @transcript.show_message(subject)
      }
      :sent | :partly_sent => break
      :failed(failure) => {
        @transcript.show_unfinished_line()
        return failure
      }
    }
  }

  @transcript.show_unfinished_line()
  @transcript.show_commands(out)
  @connection.add(out) catch _ {}  // This is only the QUIT, and the mail is sent without it.
  none
}

// Sends the commands, if there are any, and returns the next bytes from the relay.
fn Session.exchange(edit self, commands: [u8]) -> List<u8> {
  timeout = if @is_message_complete { final_reply_timeout } else { reply_timeout }
  reply = tasks.limit_waits(timeout, () => {
    if not commands.is_empty() { @connection.add(commands) }
    @connection.next()
  }) catch e {
    @transcript.show_unfinished_line()
    fail @error("lost contact with the relay: {e}")
  }

  bytes = reply else {
    @transcript.show_unfinished_line()
    fail @error("the relay closed the connection")
  }

  @transcript.show_received(bytes)
  bytes
}

// Once the relay has too many recipients, the client makes up a refusal for those that are left.
pub fn Session.was_asked_about(self, index: Int) -> Bool { index < @asked_count }

// Whether the relay turned down this letter or its recipients, and so may still take others.
pub fn Session.is_letter_refused(self, failure: smtp.Failure) -> Bool {
  is_about_letter = @client.stage() is :recipients | :data | :body | :end_of_data
  failure is :refused and is_about_letter and @client.code >= 400
}

pub fn Session.error(self, reason: Str) -> RelayError {
  doubt = if @is_message_complete { ", so the last mail may or may not have been sent" } else { "" }
  RelayError { reason: "{reason}{doubt}" }
}
