// These tests run the real main with --history, on a simulated machine.
import tasks
import server/scenarios {
  CommandResult, checkpoint, read_file, read_file_bytes, run_command, set_disk_fault, set_peer,
  write_file,
}
import ./command/machine {
  at, inbox, subjects_without_copies, letters_sent, on_machine, one_entry, send_command, send_pass,
  silent_pass, silent_preview,
}
import ./frame { Frame }
import ./letter { Letter }
import ./samples {
  beacon_at, boot, file_of, letters_of, mail_alone, nominal, payload, safe, subjects_of,
}

test "preview takes a missing history as empty, and doesn't make it" with scenarios {
  on_machine(silent_pass, () => {
    expect run_command("preview north.cap --history past")
      == CommandResult { stdout: silent_preview }
    expect read_file("past") is none
  })
}

test "preview refuses a file that isn't a history, and still prints the mail" with scenarios {
  on_machine(silent_pass, () => {
    write_file("notes.txt", "Pass 412: nothing heard\n")
    expect run_command("preview north.cap --history notes.txt") == CommandResult {
      exit_code: 2,
      stdout: silent_preview,
      stderr: "beacon-mail: \"notes.txt\" isn't a history\n",
    }

    expect read_file("notes.txt") == "Pass 412: nothing heard\n"
  })
}

test "the history can't be the sent log, even before there is one" with scenarios {
  on_machine(silent_pass, () => {
    expect run_command(send_command("north.cap", "--history ./sent-mail.log")) == CommandResult {
      exit_code: 2,
      stdout: "Pass digest: no valid frames\n",
      stderr: "beacon-mail: the history can't be the sent log\n",
    }

    expect read_file("sent-mail.log") is none
  })
}

test "an empty file is an empty history" with scenarios {
  on_machine(silent_pass, () => {
    write_file("past", "")
    command = send_command("north.cap", "--history past")
    set_peer("smtp", :down)
    run = run_command(command)
    expect (run.exit_code, run.stdout) == (1, "Pass digest: no valid frames\n")
    expect run.stderr.contains("relay")
    expect read_file("past") == ""
  })
}

test "a silent pass has nothing to record, so a history that can't be made gets no warning"
    with scenarios {
  on_machine(silent_pass, () => {
    expect run_command("preview north.cap --history gone/past")
      == CommandResult { stdout: silent_preview }

    command = send_command("north.cap", "--tls off --history gone/past")
    set_peer("smtp", :down)
    run = run_command(command)
    expect (run.exit_code, run.stdout) == (1, "Pass digest: no valid frames\n")
    expect run.stderr.contains("relay") and not run.stderr.contains("history")
  })
}

test "a silent pass is refused if its sent log can't be made, or its history is a folder"
    with scenarios {
  (options, blamed) =
    each(("--history past --sent-log gone/team.log", "sent log"), ("--history disk", "history"))
  on_machine(silent_pass, () => {
    write_file("disk/past", "")
    run = run_command(send_command("north.cap", "--tls off {options}"))
    expect (run.exit_code, run.stdout) == (2, "Pass digest: no valid frames\n")
    expect run.stderr.contains(blamed)
  })
}

test "a long stay has one alert, even if the relay was down when it began" with scenarios {
  on_machine(silent_pass, () => {
    write_file("north.cap", file_of([at(0, 1, nominal), at(10, 2, safe, 0x01)]))
    command = send_command("north.cap", "--history past")
    set_peer("smtp", :down)
    expect run_command(command).exit_code == 1

    set_peer("smtp", :ok)
    second = send_pass([at(5700, 571, safe, 0x01), at(5710, 572, safe, 0x05)])
    expect subjects_of(second.ann) == [
      "SAFE MODE entered at 2027-01-07T00:00:10Z",
      "Pass digest 2027-01-07T01:35:00Z: 0 safe-mode entries, still safe since 2027-01-07T00:00:10Z",
    ]
    expect second.ann[0].body.contains(
      "Mode before:     nominal\nFlags set:       low battery (0x01)\n"
    )
    expect second.ann[1].body.ends_with("""
      Mode history
        2027-01-07T01:35:00Z to 2027-01-07T01:35:10Z  safe

      Before this pass
        Last heard  2027-01-07T00:00:10Z, safe since 2027-01-07T00:00:10Z
        New flags   too cold (0x04)

      """)

    third = send_pass([at(11_400, 1141, nominal)], "--history past --to bo@example.com")
    expect third.printed == [
      "SAFE MODE entered at 2027-01-07T00:00:10Z",
      "Pass digest 2027-01-07T03:10:00Z: 0 safe-mode entries, recovered to nominal",
    ]
    expect subjects_of(third.ann) == third.printed[1..]
    expect third.bo == [second.ann[0], third.ann[0]]
    expect third.ann[0].body.ends_with("""
      Before this pass
        Last heard  2027-01-07T01:35:10Z, safe since 2027-01-07T00:00:10Z
        New flags   none (0x00)

      """)
  })
}

test "files that come late repeat no alert, and lose none" with scenarios {
  on_machine(silent_pass, () => {
    runs: List<List<Frame>> = [
      [at(20, 3, safe), at(30, 4, safe), at(60, 7, safe)],
      [at(0, 1, nominal), at(10, 2, safe), at(20, 3, safe)],
      [at(40, 5, nominal)],
    ]
    first = send_pass(runs[0]).ann
    expect first == letters_of(mail_alone(runs[0]))
    expect first[0].subject == "SAFE MODE already entered by 2027-01-07T00:00:20Z"

    second = send_pass(runs[1]).ann
    expect second == letters_of(mail_alone(runs[1]))[1..]
    expect second[0].subject
      == "Pass digest 2027-01-07T00:00:00Z: 1 safe-mode entry, last mode safe"

    third = send_pass(runs[2]).ann
    expect subjects_of(third) == [
      "SAFE MODE entered at 2027-01-07T00:01:00Z",
      "Pass digest 2027-01-07T00:00:40Z: 0 safe-mode entries, recovered to nominal",
    ]
    expect third[0].body.contains("Mode before:     nominal\n")
    expect third[1].body.contains(
      "Last heard  2027-01-07T00:00:30Z, safe since 2027-01-07T00:00:10Z\n"
    )

    for frames in runs { expect send_pass(frames).ann == [] }
  })
}

fn mail_after_payload(next: Frame) -> List<Letter> {
  _ = send_pass([at(0, 1, payload)])
  mails = send_pass([next]).ann
  expect mails.size == 2 and mails[1].subject.ends_with("1 safe-mode entry, last mode safe")
  mails
}

test "an entry up to a day after the last pass says what was last heard" with scenarios {
  on_machine(silent_pass, () => {
    mails = mail_after_payload(at(86_400, 2, safe))
    expect mails[0].subject == "SAFE MODE already entered by 2027-01-08T00:00:00Z"
    expect mails[0].body.contains("Mode before:     payload, last heard at 2027-01-07T00:00:00Z\n")
    expect mails[1].body.contains("Last heard  2027-01-07T00:00:00Z, payload\n")
    expect send_pass([at(86_400, 2, safe)], "").ann == []
  })
}

test "an entry that isn't joined to the last pass gets the usual mail" with scenarios {
  next = each(at(86_401, 2, safe), at(86_400, 1, safe))
  on_machine(silent_pass, () => {
    expect mail_after_payload(next) == letters_of(mail_alone([next]))
  })
}

test "an entry up to an hour after the last pass has its mode before" with scenarios {
  on_machine(silent_pass, () => {
    mails = mail_after_payload(at(3600, 1, safe))
    expect mails[0].subject == "SAFE MODE entered at 2027-01-07T01:00:00Z"
    expect mails[0].body.contains("Mode before:     payload\n")
  })
}

test "a reset between two passes in safe mode makes them two stays" with scenarios {
  on_machine(silent_pass, () => {
    first = send_pass([at(0, 1, safe)])
    expect first.ann == letters_of(mail_alone([at(0, 1, safe)]))

    after_reset = [beacon_at(0, 0, boot), beacon_at(10, 1, nominal)]
    expect send_pass(after_reset).ann == letters_of(mail_alone(after_reset))

    third = send_pass([at(11_400, 600, safe)])
    expect third.ann == letters_of(mail_alone([at(11_400, 600, safe)]))
    expect third.ann[0].subject == "SAFE MODE already entered by 2027-01-07T03:10:00Z"
    expect third.printed == first.printed[..1] + subjects_of(third.ann)
  })
}

// Expects both commands to print what they would without a history, and to change nothing.
fn check_refused(name: Str) {
  (command, since, before) =
    (send_command("north.cap", "--history {name}"), checkpoint(), read_file_bytes(name))
  sending = run_command(command)
  expect sending.stdout == "{subjects_of(letters_of(mail_alone(one_entry))).join("\n")}\n"
  previewing = run_command("preview north.cap --history {name}")
  expect previewing.stdout == run_command("preview north.cap").stdout
  for run in [sending, previewing] { expect run.exit_code == 2 and run.stderr.contains("history") }

  expect since.outgoing_calls("MAIL") == []
  expect read_file_bytes(name) == before
}

test "a capture, a sent log, a folder or a device is refused as the history" with scenarios {
  on_machine(silent_pass, () => {
    _ = send_pass(one_entry, "--sent-log old.log")
    write_file("old.cap", file_of([at(0, 1, nominal)]))
    write_file("folder/file", "")
    check_refused(each("./north.cap", "old.cap", "old.log", "folder", "old.cap/past", "/dev/null"))
  })
}

test "any other file is refused as the history" (first: u8, rest: List<u8>) with scenarios {
  on_machine(silent_pass, () => {
    write_file("north.cap", file_of(one_entry))
    write_file("past", concat([each("", first_line), [first], rest]))
    check_refused("past")
  })
}

test "a history with any byte changed, or that's cut short or added to, is refused" {
  var known = History()
  _ = known.add_pass([samples.heard("north", one_entry)], Moment.epoch())
  saved = encode(known)
  expect decode(saved) == known
  expect decode(saved + [0]) fails NotAHistory {}
  for position in 0..saved.size {
    var damaged = copy saved
    damaged[position] ^= 0x01
    expect decode(damaged) fails NotAHistory {}
    if position > 0 { expect decode(saved[..position]) fails NotAHistory {} }
  }
}

test "an empty capture of the run is refused as the history" with scenarios {
  on_machine(silent_pass, () => {
    for command in [
      send_command("north.cap", "--history north.cap"),
      "preview north.cap --history north.cap",
    ] {
      run = run_command(command)
      expect (run.exit_code, run.stderr)
        == (2, "beacon-mail: the history can't be one of the capture files\n")
    }
  })
}

test "preview still prints the mail if its history is a capture by another name" with scenarios {
  on_machine(silent_pass, () => {
    expect run_command("preview north.cap --history ./north.cap") == CommandResult {
      exit_code: 2,
      stdout: silent_preview,
      stderr: "beacon-mail: the history can't be one of the capture files\n",
    }

    expect read_file("north.cap") == ""
  })
}

test "a history is refused as the sent log" with scenarios {
  on_machine(silent_pass, () => {
    _ = send_pass(one_entry)
    before = read_file_bytes("past")
    expect run_command(send_command("north.cap", "--sent-log past")).exit_code == 2
    expect read_file_bytes("past") == before
  })
}

test "a run with no valid frame makes no history" with scenarios {
  on_machine(silent_pass, () => {
    expect send_pass([]).printed == ["Pass digest: no valid frames"]
    expect read_file("past") is none
  })
}

test "if only writing the history fails, send warns, sends the mail and exits with 1"
    with scenarios {
  on_machine(silent_pass, () => {
    _ = send_pass(one_entry)
    write_file("north.cap", file_of([at(5700, 571, safe)]))
    (command, since, before) =
      (send_command("north.cap", "--history past"), checkpoint(), read_file_bytes("past"))
    set_disk_fault(:full)
    run = run_command(command)
    expect run.exit_code == 1
    expect run.stderr.contains("warning: this run may be missing from the history")
    [digest] = since.outgoing_calls("MAIL") else panic("only the digest is new")
    expect digest.header("subject").ends_with("still safe since 2027-01-07T00:00:10Z")
    expect read_file_bytes("past") == before
  })
}

// Renames a folder, as when a disk is unmounted or put back.
fn move_folder(from: Path, to: Path) {
  scenarios.main_host().run_function(() => io.rename(from, to) catch e { panic("{e}") })
}

test "a recovery that can't be recorded is run again, so the next entry gets its alert"
    with scenarios {
  on_machine(silent_pass, () => {
    (history, recovery) = ("--history disk/past", [at(5400, 3, nominal)])
    write_file("disk/past", "")
    _ = send_pass(one_entry, history)

    move_folder("disk", "away")
    write_file("north.cap", file_of(recovery))
    (command, since) = (send_command("north.cap", history), checkpoint())
    run = run_command(command)
    expect run.exit_code == 1
    expect run.stderr.contains("Run it again, since a later alert may be lost until then.")
    expect letters_sent(since) == letters_of(mail_alone(recovery))

    move_folder("away", "disk")
    expect send_pass(recovery, history).ann == []
    expect subjects_of(send_pass([at(10_800, 4, safe)], history).ann) == [
      "SAFE MODE already entered by 2027-01-07T03:00:00Z",
      "Pass digest 2027-01-07T03:00:00Z: 1 safe-mode entry, last mode safe",
    ]
  })
}

test "a reset's break may be needed on a disk that's away, so that run exits with 1 too"
    with scenarios {
  on_machine(silent_pass, () => {
    write_file("north.cap", file_of([beacon_at(0, 0, boot)]))
    expect run_command(send_command("north.cap", "--history gone/past")).exit_code == 1
    expect run_command(send_command("north.cap", "--history past")).exit_code == 0
  })
}

test "two stations' runs at once give one alert, and both are recorded" with scenarios {
  on_machine(silent_pass, () => {
    write_file("north.cap", file_of(one_entry))
    write_file("south.cap", file_of([at(20, 3, safe)]))
    commands = ["north.cap", "south.cap"].map(name => send_command(name, "--history past"))
    since = checkpoint()
    codes = simulate(only: [], () => tasks.map_index(2, i => run_command(commands[i]).exit_code))
    expect codes == [0, 0]

    subjects = subjects_of(letters_sent(since))
    expect subjects.map(subject => subject.starts_with("SAFE MODE")) == [true, false, false]

    write_file("south.cap", file_of([at(30, 4, safe)]))
    expect run_command("preview south.cap --history past").stdout
      .contains("Last heard  2027-01-07T00:00:20Z, safe since 2027-01-07T00:00:10Z\n")
  })
}

test "a run that waits long for the history says only what it's waiting for" with scenarios {
  on_machine(silent_pass, () => {
    write_file("north.cap", file_of(one_entry))
    write_file("south.cap", file_of([at(20, 3, safe)]))
    commands = [
      send_command("north.cap", "--history past"),
      send_command("south.cap", "--history past --sent-log south.log"),
    ]
    set_disk_fault(:slow(15s))
    first = scenarios.start_command(commands[0])
    scenarios.wait(1s)
    second = scenarios.start_command(commands[1])
    expect (first.wait_for_exit(1h), second.wait_for_exit(1h)) == (0, 0)
    expect (first.stderr(), second.stderr()) == ("", "beacon-mail: waiting for the history\n")
  })
}

test "runs take turns, wherever one of them is paused" with scenarios {
  on_machine(silent_pass, () => {
    write_file("north.cap", file_of(one_entry))
    write_file("south.cap", file_of([at(20, 3, safe)]))
    write_file("next.cap", file_of([at(30, 4, safe)]))
    commands = ["north.cap", "south.cap"].map(name => send_command(name, "--history past"))
    set_peer("smtp", :down)
    scenarios.check_concurrent(commands[0], commands[1], reads: ["preview next.cap --history past"])
  })
}

test "whatever fails, the history isn't spoiled, and a second run completes the mail"
    with scenarios {
  on_machine(silent_pass, () => {
    _ = send_pass([at(0, 1, payload)])
    write_file("north.cap", file_of([at(10, 2, safe)]))
    (command, since, before) =
      (send_command("north.cap", "--history past"), checkpoint(), read_file_bytes("past"))
    if simulate(() => run_command(command)).exit_code == 0 {
      expect read_file_bytes("past") != before
    }

    expect run_command(command).exit_code == 0
    expect subjects_without_copies(since) == [
      "SAFE MODE entered at 2027-01-07T00:00:10Z",
      "Pass digest 2027-01-07T00:00:10Z: 1 safe-mode entry, last mode safe",
    ]

    scenarios.power_loss()
    expect subjects_of(send_pass([at(20, 3, safe)]).ann) == [
      "Pass digest 2027-01-07T00:00:20Z: 0 safe-mode entries, still safe since 2027-01-07T00:00:10Z",
    ]
  })
}

type Trouble = no_trouble | relay_down | disk_full | reset_before
data Attempt { hears: [Bool; 8], includes_bo: Bool, trouble: Trouble }
type Attempts = List<Attempt> where it.size <= 5

test "whoever gets a digest has an alert for every stay that its pass heard" (
  is_safe: [Bool; 8],
  attempts: Attempts,
) with scenarios {
  sent = List.filled_by(8, i => at(u32(i * 2000), i, if is_safe[i] { safe } else { nominal }))
  on_machine(silent_pass, () => {
    (start, unplaced) = (checkpoint(), [beacon_at(0, 0, boot)])
    var recorded = List<Frame>()
    write_file("sent-mail.log", "")
    for attempt in attempts {
      if attempt.trouble is :reset_before { _ = send_pass(unplaced) }
      own = sent.filter(next => attempt.hears[next.counter])
      write_file("north.cap", file_of(own))
      more = if attempt.includes_bo { "--to bo@example.com" } else { "" }
      (command, since) = (send_command("north.cap", "--history past {more}"), checkpoint())
      set_peer("smtp", if attempt.trouble is :relay_down { :down } else { :ok }, optional: true)
      set_disk_fault(if attempt.trouble is :disk_full { :full } else { :ok }, optional: true)
      expect run_command(command).exit_code != 2
      set_peer("smtp", :ok)
      set_disk_fault(:ok)

      recoveries = (recorded + own).filter(next => next.mode != safe)
      if attempt.trouble is not :disk_full { recorded.extend(own) }
      for name in ["ann", "bo"] {
        latest = inbox(since, name)
        digest_at = latest.find_where(subject => subject.starts_with("Pass digest")) else continue
        expect digest_at == latest.size - 1

        subjects = inbox(start, name)
        for heard in own.filter(next => next.mode == safe) {
          expect sent.any(reported => {
            subjects.any(subject => is_alert_for(subject, reported))
              and not recoveries.any(other => min(reported, heard) < other < max(reported, heard))
          })
        }
      }
    }
  })
}

fn is_alert_for(subject: Str, reported: Frame) -> Bool {
  subject.starts_with("SAFE MODE") and subject.ends_with(frame.time_text(reported.time))
}

type Heard = in_nominal | in_safe_mode | reset | silence | last_pass_again
type DiskTrouble = healthy | full | failing_sync(after: SyncCount) | unmounted
type SyncCount = Int where 0 <= it <= 3
type Passes = List<(Heard, DiskTrouble)> where it.size <= 4

fn run_with_trouble(command: Str, trouble: DiskTrouble) -> CommandResult {
  match trouble {
    :healthy => {}
    :full => set_disk_fault(:full, optional: true)
    :failing_sync(after) => set_disk_fault(:error_after(after), optional: true)
    :unmounted => move_folder("disk", "away")
  }

  run = run_command(command)
  set_disk_fault(:ok)
  if trouble is :unmounted { move_folder("away", "disk") }
  run
}

// Each pass is also sent with a twin history, whose disk never fails.
test "if each run that exits with 1 is repeated, a failing disk costs the history nothing" (
  passes: Passes,
) with scenarios {
  on_machine(silent_pass, () => {
    for name in ["disk/past", "twin"] { write_file(name, "") }
    var frames = one_entry
    for index, (heard, trouble) in passes {
      time = u32(5400 * (index + 1))
      match heard {
        :in_nominal => frames = [at(time, 3 + index, nominal)]
        :in_safe_mode => frames = [at(time, 3 + index, safe)]
        :reset => frames = [at(time, 3 + index, nominal), beacon_at(5, 0, nominal)]
        :silence => frames = []
        :last_pass_again => {}
      }

      before = read_file_bytes("twin")
      _ = send_pass(frames, "--history twin --sent-log twin.log")
      (command, since) =
        (send_command("north.cap", "--history disk/past --sent-log disk.log"), checkpoint())
      write_file("disk.log", "")
      run = run_with_trouble(command, trouble)
      mails = letters_sent(since)
      expect subjects_of(mails) == run.stdout.lines().map(line => copy line)[..mails.size]
      expect mails.last()?.subject.starts_with("Pass digest") == true

      is_new = read_file_bytes("twin") != before
      match trouble {
        :healthy => expect run.exit_code == 0
        :full => expect run.exit_code == if is_new { 1 } else { 0 }
        :failing_sync(_) => expect run.exit_code == 0 or is_new and run.exit_code == 1
        :unmounted => expect run.exit_code == if frames.is_empty() { 0 } else { 1 }
      }

      expect run.stderr.contains("Run it again") == (run.exit_code == 1)
      if run.exit_code == 1 { expect run_command(command).exit_code == 0 }
      scenarios.power_loss()
      expect read_file_bytes("disk/past") == read_file_bytes("twin")
    }
  })
}
