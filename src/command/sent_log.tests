// What the sent log keeps from being sent again, and what it mustn't hold up.
import tasks
import server/scenarios { checkpoint, read_file, run_command, set_disk_fault, write_file }
import ../frame
import ../samples { beacon_at, file_of, nominal, safe, start_time }
import ./machine {
  both, inbox, on_machine, send_command, subjects_without_copies, two_entries, two_entries_subjects,
}

test "a run that's repeated sends nothing more" with scenarios {
  on_machine(two_entries, () => {
    (command, since) = (send_command(both), checkpoint())
    expect run_command(command).exit_code == 0
    expect run_command(command).stdout.ends_with("Sent 0 mails. Nothing is left to send.\n")
    expect inbox(since, "ann") == two_entries_subjects
  })
}

data FileContents { frames: FewFrames, noise: List<u8> }
type FewFrames = List<frame.Frame> where it.size <= 3

test "whatever the captures hold, a later run sends nothing more" (
  north: FileContents,
  south: FileContents,
) with scenarios {
  on_machine(two_entries, () => {
    write_file("north.cap", file_of(north.frames) + north.noise)
    write_file("south.cap", south.noise + file_of(south.frames))
    (command, since) = (send_command(both), checkpoint())
    expect run_command(command).exit_code == 0
    expect inbox(since, "ann").count(subject => subject.starts_with("Pass digest")) == 1

    scenarios.wait(1m)
    later = checkpoint()
    expect run_command(send_command("south.cap ./north.cap")).exit_code == 0
    expect inbox(later, "ann") == []
  })
}

test "the log knows a recipient in any case, and a new one gets all the mail" with scenarios {
  on_machine(two_entries, () => {
    (command, since) = (send_command(both), checkpoint())
    expect run_command(command).exit_code == 0
    expect run_command("{command.replace("ann@", "ANN@")} --to bo@example.com").exit_code == 0
    expect inbox(since, "bo") == two_entries_subjects
    expect since.outgoing_calls("MAIL").size == 6
  })
}

test "a pass with no valid frame gets one digest, however often it's run" with scenarios {
  on_machine(two_entries, () => {
    for name in ["north.cap", "south.cap"] { write_file(name, "nothing but noise") }
    (command, since) = (send_command(both), checkpoint())
    expect run_command(command).exit_code == 0
    scenarios.wait(1m)
    expect run_command(command).exit_code == 0
    expect inbox(since, "ann") == ["Pass digest: no valid frames"]
  })
}

test "the next pass gets a digest, even if it too has no valid frame" with scenarios {
  on_machine(two_entries, () => {
    (command, since) = (send_command(both), checkpoint())
    for name in ["north.cap", "south.cap"] { write_file(name, "") }
    expect run_command(command).exit_code == 0

    scenarios.wait(90m)
    write_file(each("north.cap", "south.cap"), each("", "noise"))
    expect run_command(command).exit_code == 0
    expect inbox(since, "ann").size == 2
  })
}

test "what an old log records of a pass with a reset isn't sent again" with scenarios {
  on_machine(two_entries, () => {
    write_file("north.cap", file_of([
      beacon_at(start_time, 100, nominal),
      beacon_at(start_time + 10, 101, safe),
      beacon_at(start_time + 20, 102, nominal),
      beacon_at(0, 0, safe),
    ]))
    write_file("south.cap", "")

    // A build that knew nothing of resets wrote this, and missed the entry from nominal at time 0.
    write_file(
      "sent-mail.log",
      """
        alert-0-unknown <ann@example.com>
        alert-1799280010-1 <ann@example.com>
        digest-0-1fec6df30174e454 <ann@example.com>

        """,
    )
    (command, since) = (send_command(both), checkpoint())
    expect run_command(command).exit_code == 0
    expect inbox(since, "ann") == ["SAFE MODE entered at 1970-01-01T00:00:00Z"]
  })
}

test "two runs at once send each mail once" with scenarios {
  on_machine(two_entries, () => {
    (command, since) = (send_command(both), checkpoint())
    codes = simulate(only: [], () => tasks.map_index(2, _ => run_command(command).exit_code))
    expect codes == [0, 0]
    expect inbox(since, "ann") == two_entries_subjects
  })
}

test "whatever fails, a second run completes the mail, in order" with scenarios {
  on_machine(two_entries, () => {
    (command, since) = (send_command(both), checkpoint())
    _ = simulate(() => run_command(command))
    expect run_command(command).exit_code == 0
    expect subjects_without_copies(since) == two_entries_subjects
  })
}

test "what a run has logged survives a power cut" with scenarios {
  on_machine(two_entries, () => {
    (command, since) = (send_command(both), checkpoint())
    expect run_command(command).exit_code == 0
    scenarios.power_loss()
    expect run_command(command).exit_code == 0
    expect inbox(since, "ann") == two_entries_subjects
  })
}

test "a line of the sent log that was cut short loses no alert, and spoils no other line"
    with scenarios {
  on_machine(two_entries, () => {
    (command, since) = (send_command(both, "--sent-log log"), checkpoint())
    line = "alert-1799280020-1 <ann@example.com>"
    part = line[..each(1..line.size)]
    write_file("log", part)
    expect run_command(command).exit_code == 0
    expect inbox(since, "ann") == two_entries_subjects
    expect (read_file("log") else "").starts_with("{part}\n{line}\nalert-")
  })
}

test "a full disk holds up no mail" with scenarios {
  on_machine(two_entries, () => {
    (command, since) = (send_command(both), checkpoint())
    write_file("sent-mail.log", "")
    set_disk_fault(:full)
    run = run_command(command)
    expect run.exit_code == 0
    expect run.stderr.count("warning: another run may send") == 3
    expect inbox(since, "ann") == two_entries_subjects
  })
}

test "a full disk holds up no mail even if the log's last line was cut short" with scenarios {
  on_machine(two_entries, () => {
    (command, since) = (send_command(both), checkpoint())
    write_file("sent-mail.log", "alert-17")
    set_disk_fault(:full)
    expect run_command(command).exit_code == 0
    expect inbox(since, "ann") == two_entries_subjects
  })
}
