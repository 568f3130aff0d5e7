// Stands in for `Log`, the port for diagnostics, while a run waits for its turn at a file. The
// library's own notice of a long wait would go around the backlog, and advises ending a run that
// may be sending alerts.
import io
import system { LogLevel, LogRecord }

pub data WaitNotice { waiting_for: Text }

pub WaitNotice is Log {
  fn line(self, _line: LogLine) { @show() }

  fn record(self, _record: LogRecord) { @show() }

  fn is_enabled(self, _level: LogLevel) -> Bool { true }
}

fn WaitNotice.show(self) { io.print_error("beacon-mail: waiting for {@waiting_for}") }
