// Decides which of a run's files clash. The history and the sent log are written to, so neither may
// be a capture, and they may not be one file.
import cli
import io
import ./failure { Failure }
import ./link

// `role` says what the file was named as, such as "the history".
pub fn refuse_if_capture(role: Str, path: Path, captures: [cli.File]) {
  if captures.any(capture => io.is_same_file(capture.path(), path)) {
    fail Failure.not_started("{role} can't be one of the capture files")
  }
}

pub fn refuse_if_sent_log(history: Path, sent_log: Path) {
  is_sent_log = would_be_same_file(history, sent_log) catch e {
    fail Failure.not_started("can't open the history or the sent log: {e}")
  }

  if is_sent_log {
    fail Failure.not_started("the history can't be the sent log")
  }
}

// Unlike `io.is_same_file` alone, this can tell before the file has been made, even through a link.
fn would_be_same_file(first: Path, second: Path) -> Bool {
  if io.is_same_file(first, second) { return true }

  (one, other) = (destination_of(first), destination_of(second))
  io.is_within(one, other) and io.is_within(other, one)
}

// Nothing can be made through a link into a missing folder, so it only clashes with itself.
fn destination_of(path: Path) -> Path {
  link.resolve(path) catch io.Error { reason: :missing, .. } { path }
}
