// Recording a run when the disk fails, the run crashes or another is at the same history.
import io
import tasks
import server/scenarios {
  CommandResult, checkpoint, read_file_bytes, run_command, set_disk_fault, set_peer, write_file,
}
import ../samples {
  beacon, beacon_at, boot, file_of, letters_of, mail_alone, nominal, payload, safe, subjects_of,
}
import ./machine {
  at, letters_sent, on_machine, one_entry, send_command, send_pass, silent_pass, silent_preview,
  subjects_without_copies,
}

test "if only writing the history fails, send warns, sends the mail and exits with 1"
    with scenarios {
  on_machine(silent_pass, () => {
    _ = send_pass(one_entry)
    write_file("north.cap", file_of([at(5700, 571, safe)]))
    (command, since, before) =
      (send_command("north.cap", "--history past"), checkpoint(), read_file_bytes("past"))
    set_disk_fault(:full)
    run = run_command(command)
    expect run.exit_code == 1
    expect run.stderr.contains("warning: this run may be missing from the history")
    [digest] = since.outgoing_calls("MAIL") else panic("only the digest is new")
    expect digest.header("subject").ends_with("still safe since 2027-01-07T00:00:10Z")
    expect read_file_bytes("past") == before
  })
}

test "a silent pass has nothing to record, so a history that can't be made gets no warning"
    with scenarios {
  on_machine(silent_pass, () => {
    expect run_command("preview north.cap --history gone/past")
      == CommandResult { stdout: silent_preview }

    command = send_command("north.cap", "--tls off --history gone/past")
    set_peer("smtp", :down)
    run = run_command(command)
    expect (run.exit_code, run.stdout) == (1, "Pass digest: no valid frames\n")
    expect run.stderr.contains("relay") and not run.stderr.contains("history")
  })
}

// Renames a folder, as when a disk is unmounted or put back.
fn move_folder(from: Path, to: Path) {
  scenarios.main_host().run_function(() => io.rename(from, to) catch e { panic("{e}") })
}

test "a recovery that can't be recorded is run again, so the next entry gets its alert"
    with scenarios {
  on_machine(silent_pass, () => {
    (history, recovery) = ("--history disk/past", [at(5400, 3, nominal)])
    write_file("disk/past", "")
    _ = send_pass(one_entry, history)

    move_folder("disk", "away")
    write_file("north.cap", file_of(recovery))
    (command, since) = (send_command("north.cap", history), checkpoint())
    run = run_command(command)
    expect run.exit_code == 1
    expect run.stderr.contains("Run it again, since a later alert may be lost until then.")
    expect letters_sent(since) == letters_of(mail_alone(recovery))

    move_folder("away", "disk")
    expect send_pass(recovery, history).ann == []
    expect subjects_of(send_pass([at(10_800, 4, safe)], history).ann) == [
      "SAFE MODE already entered by 2027-01-07T03:00:00Z",
      "Pass digest 2027-01-07T03:00:00Z: 1 safe-mode entry, last mode safe",
    ]
  })
}

test "a reset's break may be needed on a disk that's away, so that run exits with 1 too"
    with scenarios {
  on_machine(silent_pass, () => {
    write_file("north.cap", file_of([beacon_at(0, 0, boot)]))
    expect run_command(send_command("north.cap", "--history gone/past")).exit_code == 1
    expect run_command(send_command("north.cap", "--history past")).exit_code == 0
  })
}

type Heard = in_nominal | in_safe_mode | reset | silence | last_pass_again
type DiskTrouble = healthy | full | failing_sync(after: SyncCount) | unmounted
type SyncCount = Int where 0 <= it <= 3
type Passes = List<(Heard, DiskTrouble)> where it.size <= 4

fn run_with_trouble(command: Str, trouble: DiskTrouble) -> CommandResult {
  match trouble {
    :healthy => {}
    :full => set_disk_fault(:full, optional: true)
    :failing_sync(after) => set_disk_fault(:error_after(after), optional: true)
    :unmounted => move_folder("disk", "away")
  }

  run = run_command(command)
  set_disk_fault(:ok)
  if trouble is :unmounted { move_folder("away", "disk") }
  run
}

// Each pass is also sent with a twin history, whose disk never fails.
test "if each run that exits with 1 is repeated, a failing disk costs the history nothing" (
  passes: Passes,
) with scenarios {
  on_machine(silent_pass, () => {
    for name in ["disk/past", "twin"] { write_file(name, "") }
    var frames = one_entry
    for index, (heard, trouble) in passes {
      time = u32(5400 * (index + 1))
      match heard {
        :in_nominal => frames = [at(time, 3 + index, nominal)]
        :in_safe_mode => frames = [at(time, 3 + index, safe)]
        :reset => frames = [at(time, 3 + index, nominal), beacon_at(5, 0, nominal)]
        :silence => frames = []
        :last_pass_again => {}
      }

      before = read_file_bytes("twin")
      _ = send_pass(frames, "--history twin --sent-log twin.log")
      (command, since) =
        (send_command("north.cap", "--history disk/past --sent-log disk.log"), checkpoint())
      write_file("disk.log", "")
      run = run_with_trouble(command, trouble)
      mails = letters_sent(since)
      expect subjects_of(mails) == run.stdout.lines().map(line => copy line)[..mails.size]
      expect mails.last()?.subject.starts_with("Pass digest") == true

      is_new = read_file_bytes("twin") != before
      match trouble {
        :healthy => expect run.exit_code == 0
        :full => expect run.exit_code == if is_new { 1 } else { 0 }
        :failing_sync(_) => expect run.exit_code == 0 or is_new and run.exit_code == 1
        :unmounted => expect run.exit_code == if frames.is_empty() { 0 } else { 1 }
      }

      expect run.stderr.contains("Run it again") == (run.exit_code == 1)
      if run.exit_code == 1 { expect run_command(command).exit_code == 0 }
      scenarios.power_loss()
      expect read_file_bytes("disk/past") == read_file_bytes("twin")
    }
  })
}

test "whatever fails, the history isn't spoiled, and a second run completes the mail"
    with scenarios {
  on_machine(silent_pass, () => {
    _ = send_pass([at(0, 1, payload)])
    write_file("north.cap", file_of([at(10, 2, safe)]))
    (command, since, before) =
      (send_command("north.cap", "--history past"), checkpoint(), read_file_bytes("past"))
    if simulate(() => run_command(command)).exit_code == 0 {
      expect read_file_bytes("past") != before
    }

    expect run_command(command).exit_code == 0
    expect subjects_without_copies(since) == [
      "SAFE MODE entered at 2027-01-07T00:00:10Z",
      "Pass digest 2027-01-07T00:00:10Z: 1 safe-mode entry, last mode safe",
    ]

    scenarios.power_loss()
    expect subjects_of(send_pass([at(20, 3, safe)]).ann) == [
      "Pass digest 2027-01-07T00:00:20Z: 0 safe-mode entries, still safe since 2027-01-07T00:00:10Z",
    ]
  })
}

test "two stations' runs at once give one alert, and both are recorded" with scenarios {
  on_machine(silent_pass, () => {
    write_file("north.cap", file_of(one_entry))
    write_file("south.cap", file_of([at(20, 3, safe)]))
    commands = ["north.cap", "south.cap"].map(name => send_command(name, "--history past"))
    since = checkpoint()
    codes = simulate(only: [], () => tasks.map_index(2, i => run_command(commands[i]).exit_code))
    expect codes == [0, 0]

    subjects = subjects_of(letters_sent(since))
    expect subjects.map(subject => subject.starts_with("SAFE MODE")) == [true, false, false]

    write_file("south.cap", file_of([at(30, 4, safe)]))
    expect run_command("preview south.cap --history past").stdout
      .contains("Last heard  2027-01-07T00:00:20Z, safe since 2027-01-07T00:00:10Z\n")
  })
}

test "a run that waits long for the history says only what it's waiting for" with scenarios {
  on_machine(silent_pass, () => {
    write_file("north.cap", file_of(one_entry))
    write_file("south.cap", file_of([at(20, 3, safe)]))
    commands = [
      send_command("north.cap", "--history past"),
      send_command("south.cap", "--history past --sent-log south.log"),
    ]
    set_disk_fault(:slow(15s))
    first = scenarios.start_command(commands[0])
    scenarios.wait(1s)
    second = scenarios.start_command(commands[1])
    expect (first.wait_for_exit(1h), second.wait_for_exit(1h)) == (0, 0)
    expect (first.stderr(), second.stderr()) == ("", "beacon-mail: waiting for the history\n")
  })
}

test "runs take turns, wherever one of them is paused" with scenarios {
  on_machine(silent_pass, () => {
    write_file("north.cap", file_of(one_entry))
    write_file("south.cap", file_of([at(20, 3, safe)]))
    write_file("next.cap", file_of([at(30, 4, safe)]))
    commands = ["north.cap", "south.cap"].map(name => send_command(name, "--history past"))
    set_peer("smtp", :down)
    scenarios.check_concurrent(commands[0], commands[1], reads: ["preview next.cap --history past"])
  })
}
