// Keeps the history in a file, which has a line of text that says what it is, the history's bytes
// and their CRC-32. It's only ever replaced whole, so a crash leaves the old file or the new one.
import bytes
import crc
import io
import ./capture { Capture }
import ./history { History }
import ./link
import ./pass { PassMail }
import ./wait_notice { WaitNotice }

const first_line = "beacon-mail history\n"
const checksum_size = 4

pub data NotAHistory {}

// `is_new` means that the run had something to add to the file.
pub data WriteFailure { reason: io.Error, is_new: Bool }

pub data Recording { mail: PassMail, failure: WriteFailure? = none }

pub fn Recording.is_unrecorded(self) -> Bool { @failure is some(failure) and failure.is_new }

// Returns the mail that `record` would, and writes nothing.
pub fn preview(path: Path, captures: [Capture], written: Moment) -> PassMail {
  claim never uses files except [files.read]
  claim if succeeds {
    is_made_by_history(captures, result) and pass.has_distinct_keys(result)
  }

  var known = decode(read_saved(path) else [])
  known.add_pass(captures, written)
}

// Adds a run to the history while other runs wait, and returns its mail.
pub fn record(path: Path, captures: [Capture], written: Moment) -> Recording {
  claim never uses files except [files.read, io.update]
  claim if succeeds {
    is_made_by_history(captures, result.mail) and pass.has_distinct_keys(result.mail)
  }

  // A run with frames counts as recorded only if the update worked, or the file already had just
  // what the run would write.
  claim if succeeds and not result.is_unrecorded() and history.has_frames(captures) {
    io.update returned _
      or any add_run(saved, added, _) returned made { added == captures and saved == made.1[..] }
  }

  if not history.has_frames(captures) {
    return Recording { mail: preview(path, captures, written) }
  }

  refuse_special_file(path)
  mail = update(path, captures, written) catch WriteFailure(failure) {
    return carry_on_after(failure, path, captures, written)
  }

  Recording { mail }
}

// Returns the mail of the run that it saved.
fn update(path: Path, captures: [Capture], written: Moment) -> PassMail {
  var attempt: Addition? = none  // `io.update` takes only the new contents from its closure.
  with Log = WaitNotice { waiting_for: "the history" } {
    // `io.update` would refuse a link into a missing folder too, but it advises removing the link.
    _ = link.resolve(path)
    io.update(path, saved => {
      (addition, contents) = add_run(saved, captures, written)
      attempt = addition
      contents
    })
  } catch io.Error(reason) {
    fail WriteFailure { reason, is_new: attempt?.is_new else false }
  }

  attempt?.mail else panic("an update that succeeds has called its closure")
}

// If the file can still be read, then only writing failed, which mustn't hold up the alerts.
fn carry_on_after(
  failure: WriteFailure,
  path: Path,
  captures: [Capture],
  written: Moment,
) -> Recording {
  (addition, _) = add_run(read_saved(path), captures, written)

  // Neither reading tells by itself. The update may have failed before it read the file, and after
  // a failed sync the run can be read back, though a power cut would still lose it.
  is_new = failure.is_new or addition.is_new
  Recording { mail: addition.mail, failure: WriteFailure { ..failure, is_new } }
}

data Addition { mail: PassMail, is_new: Bool }

// Also returns the file's new contents. Even a run with only a break to record is new to a missing
// file, which may be on a disk that's away.
fn add_run(saved: [u8]?, captures: [Capture], written: Moment) -> (Addition, List<u8>) {
  var known = decode(saved else [])
  mail = known.add_pass(captures, written)
  contents = encode(known)
  (Addition { mail, is_new: saved != contents[..] }, contents)
}

fn read_saved(path: Path) -> List<u8>? {
  refuse_special_file(path)
  io.read(path) catch io.Error { reason: :missing, .. } { none }
}

spec fn is_made_by_history(captures: [Capture], mail: PassMail) -> Bool {
  any History.add_pass(_, added, _) returned made { added == captures and made == mail }
}

// Reading a pipe or a device might never end.
fn refuse_special_file(path: Path) {
  if io.stat(path) is some(found) and found.kind is not :file { fail NotAHistory {} }
}

fn encode(known: History) -> List<u8> {
  if known.is_empty() { return [] }

  contents = bytes.encode(known)
  concat([first_line, contents, crc.crc32(0, contents).be_bytes()])
}

fn decode(saved: [u8]) -> History {
  if saved.is_empty() { return History() }

  rest = saved.strip_prefix(first_line) else fail NotAHistory {}
  contents = rest.slice(0, rest.size - checksum_size) else fail NotAHistory {}
  if rest.be32(contents.size) != crc.crc32(0, contents) { fail NotAHistory {} }

  bytes.try_decode<History>(contents) else fail NotAHistory {}
}
