// Shows the conversation on one connection to the relay, for `--verbose`.
import io
import printf
import settings

// A relay that knows the password may repeat it in any reply, so `codes` hides every reply's text.
pub type Detail = nothing | codes | everything

pub type Transcript { pub readonly detail: Detail, unfinished_line: List<u8> = [] }

pub fn Transcript.new(detail: Detail) -> Transcript { Transcript { detail } }

pub fn Transcript.show_connecting(self, address: settings.Peer) {
  host = if address.host.has(':') { "[{address.host}]" } else { "{address.host}" }
  @show("* connecting to {host}:{address.port}")
}

pub fn Transcript.show_encrypted(self) { @show("* encrypted") }

pub fn Transcript.show_message(self, subject: Str) { @show("* message: {subject}") }

// Never pass this what a sign-in wrote.
pub fn Transcript.show_commands(self, commands: [u8]) {
  for line in commands.utf8_lossy().lines() { @show("> {line}") }
}

// AUTH PLAIN has the credentials in the command, and AUTH LOGIN sends each on a line by itself.
pub fn Transcript.show_credentials(self, is_auth_plain: Bool) {
  @show(if is_auth_plain { "> AUTH PLAIN (hidden)" } else { "> (hidden)" })
}

// Shows each line that these bytes complete, and keeps the rest for later.
pub fn Transcript.show_received(edit self, bytes: [u8]) {
  if @detail is :nothing { return }

  for byte in bytes {
    if byte == '\n' { @end_line() } else { @unfinished_line.push(byte) }
  }
}

// Call this when no more will be read.
pub fn Transcript.show_unfinished_line(edit self) {
  if not @unfinished_line.is_empty() { @end_line() }
}

fn Transcript.end_line(edit self) {
  line = @unfinished_line.strip_suffix("\r") else @unfinished_line[..]
  @show("< {reply_line(@detail, line)}")
  @unfinished_line.clear()
}

fn reply_line(detail: Detail, line: [u8]) -> Text {
  if detail is :everything { return printf.replace_control_chars(line.utf8_lossy()) }

  if line is not ['2'..='5', '0'..='9', '0'..='9', ..] { return "(hidden)" }

  code = line[..3].utf8_lossy()
  match line.get(3) {
    none | some(' ') => "{code} (hidden)"
    some('-') => "{code}-(hidden)"
    else => "(hidden)"
  }
}

// When text is hidden, nothing past a line's code and separator makes a difference to what's shown.
pub proof fn reply_line_is_hidden(detail: Detail, line: [u8], other: [u8]) {
  require detail is not :everything, line.first_items(4) == other.first_items(4)

  claim reply_line(detail, line) == reply_line(detail, other)
}

fn Transcript.show(self, line: Str) {
  claim if @detail is :nothing { io.print_error never called }

  if @detail is not :nothing { io.print_error(line) }
}
