// Keeps the sent log in a text file, with a line such as "alert-1799280020-1 <ann@example.com>" for
// each letter and recipient. A line that was cut short matches nothing, so a crash can cause a
// second copy, but not a lost alert.
import io
import ./delivery { Email, SentLog }
import ./letter { Letter }
import ./wait_notice { WaitNotice }

pub type SentFile {
  appender: io.Appender,
  lines: Set<Text>,
  ends_mid_line: Bool,
  pub readonly new_letter_count: Int = 0,
}

pub data NotASentLog { name: Text }

// Other runs wait here until this one drops the file, so that two can't both send the same letter.
pub fn open(path: Path) -> SentFile {
  // It adds nothing yet, so a full disk can't stop the run here.
  claim io.Appender.add never called

  // Nor does it change the file in any other way, since it may turn out not to be a sent log.
  claim never uses files except [io.open_appender, files.read]

  appender = with Log = WaitNotice { waiting_for: "the sent log" } { io.open_appender(path) }
  text = appender.file.read_all().utf8_lossy()
  if not is_sent_log(text) { fail NotASentLog { name: appender.file.name } }

  // Here and in `is_sent_log`, `lines()` skips a byte order mark and takes CR LF as a line's end.
  var lines = Set<Text>()
  for line in text.lines() { lines.add(line) }
  SentFile { appender, lines, ends_mid_line: not text.is_empty() and not text.ends_with("\n") }
}

const key_starts: [Str] = ["alert-", "digest-"]

// A crash can leave zero bytes in a log, or cut its first line short.
fn is_sent_log(text: Str) -> Bool {
  without_zeros = text.replace("\0", "")
  first = without_zeros.lines().first_where(line => not line.is_empty()) else return true
  key_starts.any(start => first.starts_with(start) or start.starts_with(first))
}

fn line_for(letter: Letter, member: Email) -> Text { "{letter.key} <{member.lower_ascii()}>" }

// A line of the log stands for one letter and one recipient, and for no others.
pub proof fn lines_differ(a: Letter, ann: Email, b: Letter, bo: Email) {
  claim (line_for(a, ann) == line_for(b, bo))
    == (a.key == b.key and ann.lower_ascii() == bo.lower_ascii())
}

pub SentFile is SentLog {
  fn has(self, letter: Letter, member: Email) -> Bool { @lines.has(line_for(letter, member)) }

  fn add(edit self, letter: Letter, members: [Email]) -> SentLog.add {
    // It adds a line for each of these members, and no other.
    claim every line: Text {
      @lines.has(line)
        == ((old @lines).has(line) or any member in members { line == line_for(letter, member) })
    }

    lines = members.map(member => line_for(letter, member))
    @lines.extend(lines)
    @new_letter_count += 1

    // A full disk mustn't hold up the remaining alerts, so this only warns.
    @append(lines) catch e {
      io.print_error("beacon-mail: warning: another run may send \"{letter.subject}\" again: {e}")
    }

    :done
  }
}

fn SentFile.append(edit self, lines: [Text]) {
  line_break = if @ends_mid_line { "\n" } else { "" }
  @appender.add("{line_break}{lines.join("\n")}\n")
  @appender.sync()
  @ends_mid_line = false
}
