// Stands in for standard error, so that a reader who stops reading can't hold up the mail. What
// can't be written at once is kept, in order, until there's room.
import exec { Exec }
import net { Net }
import tasks
import unix { Stderr }

const retry_interval = 100ms

pub shared type Backlog { stream: net.ConnId, unwritten: List<u8> = [] }

pub fn open() -> Backlog? {
  :ok(stream) = Exec.standard_stream(:error) else return none
  Backlog { stream }
}

pub Backlog is Stderr {
  fn write(edit self, bytes: [u8]) -> Stderr.write {
    @unwritten.extend(bytes)
    match Net.write_some(@stream, @unwritten) {
      :sent(count) => @unwritten.remove_range(0, count)
      :closed | :secured => @unwritten.clear()
    }

    :done
  }
}

// Run this beside the work, so that a reader who comes back needn't wait for the next line.
pub fn keep_retrying() {
  while tasks.sleep(retry_interval) is :woke { _ = Stderr.write([]) }
}

// Writes the rest, unless the reader takes nothing for all of `patience`.
pub fn finish(backlog: Backlog, patience: Duration) {
  _ = net.write_counted(backlog.stream, backlog.unwritten, patience)
}
