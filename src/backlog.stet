// Stands in for standard error, so that a reader who stops reading can't hold up the mail. What
// can't be written at once is kept, in order, until there's room.
import exec { Exec }
import io
import net { Net }
import tasks
import unix { Stderr }

const retry_interval = 100ms

pub port KeptLines {
  // If standard output is the same stream, as after `2>&1`, gives up what's been kept. That has to
  // be written first, since it may be the rest of a line.
  take_for_output() -> List<u8>
}

data NoBacklog {}

NoBacklog is KeptLines {
  fn take_for_output(self) -> List<u8> { [] }
}

default KeptLines = NoBacklog {}

pub shared type Backlog { stream: net.ConnId, is_also_output: Bool, unwritten: List<u8> = [] }

pub fn open() -> Backlog? {
  :ok(stream) = Exec.standard_stream(:error) else return none

  // On a system without these names, the streams are taken to be apart.
  is_also_output = io.is_same_file("/dev/stdout", "/dev/stderr") catch _ { false }
  Backlog { stream, is_also_output }
}

pub Backlog is Stderr {
  fn write(edit self, bytes: [u8]) -> Stderr.write {
    @unwritten.extend(bytes)
    match Net.write_some(@stream, @unwritten) {
      :sent(count) => @unwritten.remove_range(0, count)
      :closed | :secured => @unwritten.clear()
    }

    :done
  }
}

pub Backlog is KeptLines {
  fn take_for_output(edit self) -> List<u8> {
    if @is_also_output { replace(edit @unwritten, []) } else { [] }
  }
}

// Run this beside the work, so that a reader who comes back needn't wait for the next line.
pub fn keep_retrying() {
  while tasks.sleep(retry_interval) is :woke { _ = Stderr.write([]) }
}

// Writes the rest, unless the reader takes nothing for all of `patience`.
pub fn finish(backlog: Backlog, patience: Duration) {
  _ = net.write_counted(backlog.stream, backlog.unwritten, patience)
}
