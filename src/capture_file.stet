// Reads the capture files that the command line names.
import cli
import io
import printf
import ./capture { Capture }
import ./failure { Failure }

pub spec fn are_captures_of(files: [cli.File], captures: [Capture]) -> Bool {
  captures.size == files.size and every i in 0..files.size { is_capture_of(files[i], captures[i]) }
}

spec fn is_capture_of(file: cli.File, found: Capture) -> Bool {
  any io.read(path, _) returned bytes { path == file.path() and capture.is_read_from(found, bytes) }
}

// Returns the captures, and when the last of them was written.
pub fn read_pass(files: [cli.File]) -> (List<Capture>, Moment) {
  claim if succeeds { are_captures_of(files, result.0) }

  var captures = List<Capture>()
  for at, file in files {
    invariant captures.size == at and every i in 0..at { is_capture_of(files[i], captures[i]) }

    found = read_capture(file) catch e { fail Failure.not_started("{e}") }
    captures.push(found)
  }

  written = files.map(file => time_written(file)).max() else panic("a pass has a file")
  (captures, written)
}

fn read_capture(file: cli.File) -> Capture {
  claim if succeeds { is_capture_of(file, result) }

  capture.read(printf.replace_control_chars(file.text()), io.read(file.path()))
}

// Anything without a time of its own, such as /dev/null, counts as new, since a second copy of a
// digest does less harm than none.
fn time_written(file: cli.File) -> Moment {
  stat = io.stat(file.path()) catch _ { none }
  if stat is some(found) and found.kind is :file { found.modified.moment() } else { Clock.now() }
}
