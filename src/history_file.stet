// Keeps the history in a file, which has a line of text that says what it is, the history's bytes
// and their CRC-32. It's only ever replaced whole, so a crash leaves the old file or the new one.
import bytes
import crc
import io
import ./capture { Capture }
import ./history { History }
import ./link
import ./pass { PassMail }
import ./wait_notice { WaitNotice }

const first_line = "beacon-mail history\n"
const checksum_size = 4

pub data NotAHistory {}

// `is_unrecorded` means that the run had something new for the history, and couldn't write it.
pub data Recording { mail: PassMail, is_unrecorded: Bool = false }

// Returns the mail that `record` would, and writes nothing.
pub fn preview(path: Path, captures: [Capture], written: Moment) -> PassMail {
  claim never uses files except [files.read]
  claim if succeeds {
    is_made_by_history(captures, result) and pass.has_distinct_keys(result)
  }

  var known = decode(read_saved(path) else [])
  known.add_pass(captures, written)
}

// Adds a run to the history while other runs wait, and returns its mail.
pub fn record(path: Path, captures: [Capture], written: Moment) -> Recording {
  claim never uses files except [files.read, io.update]
  claim if succeeds {
    is_made_by_history(captures, result.mail) and pass.has_distinct_keys(result.mail)
  }

  // A run with frames counts as recorded only if the update worked, or the file already had just
  // what the run would write.
  claim if succeeds and not result.is_unrecorded and history.has_frames(captures) {
    io.update returned _ or any add_run(saved, added, _) returned made {
      added == captures and saved == made.contents[..]
    }
  }

  if not history.has_frames(captures) {
    return Recording { mail: preview(path, captures, written) }
  }

  refuse_special_file(path)
  var mail: PassMail? = none, was_new = false
  with Log = WaitNotice { waiting_for: "the history" } {
    // `update` would refuse a link into a missing folder too, but it advises removing the link.
    _ = link.resolve(path)
    io.update(path, saved => {
      addition = add_run(saved, captures, written)
      (mail, was_new) = (addition.mail, addition.is_new)
      addition.contents
    })
  } catch io.Error(e) {
    // If the file can still be read, then only writing failed, which mustn't hold up the alerts.
    addition = add_run(read_saved(path), captures, written)

    // After a failed sync the run can be read back, but a power cut would still lose it.
    is_unrecorded = was_new or addition.is_new
    advice = if is_unrecorded {
      ". Run it again, since a later alert may be lost until then."
    } else {
      ""
    }

    io.print_error("beacon-mail: warning: this run may be missing from the history: {e}{advice}")
    return Recording { mail: addition.mail, is_unrecorded }
  }

  Recording { mail: mail else panic("the update has made the mail") }
}

data Addition { mail: PassMail, contents: List<u8>, is_new: Bool }

// Even a run with only a break to record is new to a missing file, which may be on a disk that's
// away.
fn add_run(saved: [u8]?, captures: [Capture], written: Moment) -> Addition {
  var known = decode(saved else [])
  mail = known.add_pass(captures, written)
  contents = encode(known)
  is_new = saved != contents[..]
  Addition { mail, contents, is_new }
}

fn read_saved(path: Path) -> List<u8>? {
  refuse_special_file(path)
  io.read(path) catch io.Error { reason: :missing, .. } { none }
}

spec fn is_made_by_history(captures: [Capture], mail: PassMail) -> Bool {
  any History.add_pass(_, added, _) returned made { added == captures and made == mail }
}

// Reading a pipe or a device might never end.
fn refuse_special_file(path: Path) {
  if io.stat(path) is some(found) and found.kind is not :file { fail NotAHistory {} }
}

fn encode(known: History) -> List<u8> {
  if known.is_empty() { return [] }

  contents = bytes.encode(known)
  concat([first_line, contents, crc.crc32(0, contents).be_bytes()])
}

fn decode(saved: [u8]) -> History {
  if saved.is_empty() { return History() }

  rest = saved.strip_prefix(first_line) else fail NotAHistory {}
  contents = rest.slice(0, rest.size - checksum_size) else fail NotAHistory {}
  if rest.be32(contents.size) != crc.crc32(0, contents) { fail NotAHistory {} }

  bytes.try_decode<History>(contents) else fail NotAHistory {}
}
