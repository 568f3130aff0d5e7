// These tests run the real main on a simulated machine.
import shlex
import tasks
import server/scenarios {
  CommandResult, checkpoint, mail_relay_address, read_file, read_file_bytes, run_command,
  set_certificate_problem, set_disk_fault, set_peer, write_file,
}
import ./frame
import ./samples { beacon, beacon_at, file_of, nominal, safe, start_time }
import ./command/machine {
  both, inbox, on_machine, one_entry, send_command, send_pass, silent_pass, subjects_without_copies,
  two_entries, two_entries_subjects,
}

test "preview prints the pass's mail in order" with scenarios {
  on_machine(two_entries, () => {
    run = run_command("preview {both}")
    expect run.exit_code == 0
    printed = run.stdout.lines().filter_map(line => line.strip_prefix("Subject: "))
    expect printed.map(subject => copy subject) == two_entries_subjects
  })
}

test "a capture file that can't be read stops the run" with scenarios {
  on_machine(two_entries, () => {
    expect run_command("preview north.cap east.cap") == CommandResult {
      exit_code: 2,
      stderr: "beacon-mail: \"east.cap\": no such file or folder\n",
    }

    expect run_command("preview").exit_code == 2
  })
}

test "everyone gets each alert once, and then the digest" with scenarios {
  on_machine(two_entries, () => {
    since = checkpoint()
    expect run_command(send_command(both, "--to bo@example.com --to ANN@example.com"))
      == CommandResult {
        stdout: "{two_entries_subjects.join("\n")}\nSent 3 mails. Nothing is left to send.\n",
      }

    expect inbox(since, "ann") == two_entries_subjects
    expect inbox(since, "bo") == two_entries_subjects
    expect since.outgoing_calls("MAIL").size == 6
    expect since.outgoing_calls("MAIL")[0].body.contains("Flags set:       low battery (0x01)")
  })
}

test "an entry gets its alert whichever capture it's in" with scenarios {
  on_machine(two_entries, () => {
    write_file("east.cap", file_of([beacon(6, nominal), beacon(7, safe)]))
    captures = each(
      "east.cap {both}",
      "north.cap east.cap south.cap",
      "{both} east.cap",
      "{both} north.cap east.cap",
    )
    (command, since) = (send_command(captures), checkpoint())
    expect run_command(command).exit_code == 0
    expect inbox(since, "ann") == [
      two_entries_subjects[0],
      two_entries_subjects[1],
      "SAFE MODE entered at 2027-01-07T00:01:10Z",
      "Pass digest 2027-01-07T00:00:10Z: 3 safe-mode entries, last mode safe",
    ]
  })
}

test "the operator sees the alerts even if the relay fails" with scenarios {
  on_machine(two_entries, () => {
    command = send_command(both)
    set_peer("smtp", each(:down, :stall, :drop, :status(451), :status(550)))
    run = run_command(command)
    expect run.exit_code == 1
    expect run.stdout.lines().map(line => copy line) == two_entries_subjects
  })
}

test "nothing is sent to a relay whose certificate is wrong" with scenarios {
  on_machine(two_entries, () => {
    (command, since) = (send_command(both), checkpoint())
    set_certificate_problem("smtp", :wrong_host)
    run = run_command(command)
    expect run.exit_code == 1
    expect run.stderr.starts_with("beacon-mail: can't secure the connection: ")
    expect inbox(since, "ann") == []
  })
}

test "a bad address is refused before anything is sent" with scenarios {
  on_machine(two_entries, () => {
    (command, since) = (send_command(both, "--to bo"), checkpoint())
    run = run_command(command)
    expect run.exit_code == 2
    expect run.stderr.contains("isn't an email address")
    expect inbox(since, "ann") == []
  })
}

test "a sender that can't be used is a bad option, and not a reason to run again" with scenarios {
  on_machine(two_entries, () => {
    run = run_command(send_command(both).replace("ops@example.com", "ops@ground_station.example"))
    expect run.exit_code == 2
    expect run.stderr.starts_with("beacon-mail: --from: ")
  })
}

test "with a working relay, any address is either refused at once or gets all the mail through"
    with scenarios {
  mark = Char(u8(each(32..127)))
  address = each("x{mark}y@example.com", "ops@x{mark}y.example", "ops@[1{mark}2]")
  replaced = each("ops@example.com", "ann@example.com")
  on_machine(two_entries, () => {
    (command, since) = (send_command(both).replace(replaced, shlex.join([address])), checkpoint())
    run = run_command(command)
    expect (run.exit_code, since.outgoing_calls("MAIL").size) is (0, 3) | (2, 0)
  })
}

test "a login needs a password and encryption" with scenarios {
  on_machine(two_entries, () => {
    expect run_command(send_command(both, "--user ops")) == CommandResult {
      exit_code: 2,
      stderr: "beacon-mail: --user needs RELAY_PASSWORD to be set\n",
    }

    expect run_command(send_command(both, "--user ops --tls off")) == CommandResult {
      exit_code: 2,
      stderr: "beacon-mail: --user can't be used with --tls off\n",
    }
  })
}

test "a run that's repeated sends nothing more" with scenarios {
  on_machine(two_entries, () => {
    (command, since) = (send_command(both), checkpoint())
    expect run_command(command).exit_code == 0
    expect run_command(command).stdout.ends_with("Sent 0 mails. Nothing is left to send.\n")
    expect inbox(since, "ann") == two_entries_subjects
  })
}

test "a pass with no valid frame gets one digest, however often it's run" with scenarios {
  on_machine(two_entries, () => {
    for name in ["north.cap", "south.cap"] { write_file(name, "nothing but noise") }
    (command, since) = (send_command(both), checkpoint())
    expect run_command(command).exit_code == 0
    scenarios.wait(1m)
    expect run_command(command).exit_code == 0
    expect inbox(since, "ann") == ["Pass digest: no valid frames"]
  })
}

data FileContents { frames: FewFrames, noise: List<u8> }
type FewFrames = List<frame.Frame> where it.size <= 3

test "whatever the captures hold, a later run sends nothing more" (
  north: FileContents,
  south: FileContents,
) with scenarios {
  on_machine(two_entries, () => {
    write_file("north.cap", file_of(north.frames) + north.noise)
    write_file("south.cap", south.noise + file_of(south.frames))
    (command, since) = (send_command(both), checkpoint())
    expect run_command(command).exit_code == 0
    expect inbox(since, "ann").count(subject => subject.starts_with("Pass digest")) == 1

    scenarios.wait(1m)
    later = checkpoint()
    expect run_command(send_command("south.cap ./north.cap")).exit_code == 0
    expect inbox(later, "ann") == []
  })
}

test "the next pass gets a digest, even if it too has no valid frame" with scenarios {
  on_machine(two_entries, () => {
    (command, since) = (send_command(both), checkpoint())
    for name in ["north.cap", "south.cap"] { write_file(name, "") }
    expect run_command(command).exit_code == 0

    scenarios.wait(90m)
    write_file(each("north.cap", "south.cap"), each("", "noise"))
    expect run_command(command).exit_code == 0
    expect inbox(since, "ann").size == 2
  })
}

test "two runs at once send each mail once" with scenarios {
  on_machine(two_entries, () => {
    (command, since) = (send_command(both), checkpoint())
    codes = simulate(only: [], () => tasks.map_index(2, _ => run_command(command).exit_code))
    expect codes == [0, 0]
    expect inbox(since, "ann") == two_entries_subjects
  })
}

test "whatever fails, a second run completes the mail, in order" with scenarios {
  on_machine(two_entries, () => {
    (command, since) = (send_command(both), checkpoint())
    _ = simulate(() => run_command(command))
    expect run_command(command).exit_code == 0
    expect subjects_without_copies(since) == two_entries_subjects
  })
}

test "a line of the sent log that was cut short loses no alert, and spoils no other line"
    with scenarios {
  on_machine(two_entries, () => {
    (command, since) = (send_command(both, "--sent-log log"), checkpoint())
    line = "alert-1799280020-1 <ann@example.com>"
    part = line[..each(1..line.size)]
    write_file("log", part)
    expect run_command(command).exit_code == 0
    expect inbox(since, "ann") == two_entries_subjects
    expect (read_file("log") else "").starts_with("{part}\n{line}\nalert-")
  })
}

test "a full disk holds up no mail" with scenarios {
  on_machine(two_entries, () => {
    (command, since) = (send_command(both), checkpoint())
    write_file("sent-mail.log", "")
    set_disk_fault(:full)
    run = run_command(command)
    expect run.exit_code == 0
    expect run.stderr.count("warning: another run may send") == 3
    expect inbox(since, "ann") == two_entries_subjects
  })
}

test "a full disk holds up no mail even if the log's last line was cut short" with scenarios {
  on_machine(two_entries, () => {
    (command, since) = (send_command(both), checkpoint())
    write_file("sent-mail.log", "alert-17")
    set_disk_fault(:full)
    expect run_command(command).exit_code == 0
    expect inbox(since, "ann") == two_entries_subjects
  })
}

test "nothing is sent if the log can't be opened" with scenarios {
  on_machine(two_entries, () => {
    (command, since) = (send_command(both, "--sent-log missing/log"), checkpoint())
    run = run_command(command)
    expect run.exit_code == 2
    expect run.stderr.starts_with("beacon-mail: can't open the sent log: ")
    expect inbox(since, "ann") == []
  })
}

test "the log knows a recipient in any case, and a new one gets all the mail" with scenarios {
  on_machine(two_entries, () => {
    (command, since) = (send_command(both), checkpoint())
    expect run_command(command).exit_code == 0
    expect run_command("{command.replace("ann@", "ANN@")} --to bo@example.com").exit_code == 0
    expect inbox(since, "bo") == two_entries_subjects
    expect since.outgoing_calls("MAIL").size == 6
  })
}

test "what an old log records of a pass with a reset isn't sent again" with scenarios {
  on_machine(two_entries, () => {
    write_file("north.cap", file_of([
      beacon_at(start_time, 100, nominal),
      beacon_at(start_time + 10, 101, safe),
      beacon_at(start_time + 20, 102, nominal),
      beacon_at(0, 0, safe),
    ]))
    write_file("south.cap", "")

    // A build that knew nothing of resets wrote this, and missed the entry from nominal at time 0.
    write_file(
      "sent-mail.log",
      """
        alert-0-unknown <ann@example.com>
        alert-1799280010-1 <ann@example.com>
        digest-0-1fec6df30174e454 <ann@example.com>

        """,
    )
    (command, since) = (send_command(both), checkpoint())
    expect run_command(command).exit_code == 0
    expect inbox(since, "ann") == ["SAFE MODE entered at 1970-01-01T00:00:00Z"]
  })
}

test "what a run has logged survives a power cut" with scenarios {
  on_machine(two_entries, () => {
    (command, since) = (send_command(both), checkpoint())
    expect run_command(command).exit_code == 0
    scenarios.power_loss()
    expect run_command(command).exit_code == 0
    expect inbox(since, "ann") == two_entries_subjects
  })
}

test "the sent log can't be a capture file" with scenarios {
  on_machine(two_entries, () => {
    run = run_command(send_command(both, "--sent-log south.cap"))
    expect run.exit_code == 2
    expect run.stderr == "beacon-mail: the sent log can't be one of the capture files\n"
  })
}

test "another pass's capture is refused as the sent log, and left unchanged" with scenarios {
  on_machine(two_entries, () => {
    last_pass = file_of([beacon(0, nominal)])
    write_file("old.cap", last_pass)
    (command, since) = (send_command(both, "--sent-log old.cap"), checkpoint())
    expect run_command(command) == CommandResult {
      exit_code: 2,
      stdout: "{two_entries_subjects.join("\n")}\n",
      stderr: "beacon-mail: \"old.cap\" isn't a sent log\n",
    }

    expect inbox(since, "ann") == []
    expect read_file_bytes("old.cap") == last_pass
  })
}

// Sends a silent pass through a relay that's down, so a log that's accepted gives exit code 1.
fn check_log(name: Str, contents: Str, exit_code: u8, error_has: Str) {
  on_machine(silent_pass + [(name, contents)], () => {
    command = send_command(both, if name == "sent-mail.log" { "" } else { "--sent-log {name}" })
    set_peer("smtp", :down, optional: exit_code == 2)  // A refusal never reaches the relay.
    run = run_command(command)
    expect (run.exit_code, run.stdout) == (exit_code, "Pass digest: no valid frames\n")
    expect run.stderr.contains(error_has)
    expect read_file(name) == contents
  })
}

test "a file isn't a sent log just because a later line could be in one" with scenarios {
  notes = "alerts to look at\nalert-1799280020-1 <ann@example.com>\n"
  check_log("notes.txt", notes, 2, "isn't a sent log")
}

test "the default log is refused too if it's some other file" with scenarios {
  check_log("sent-mail.log", "\n\nPass 412: nothing heard\n", 2, "isn't a sent log")
}

test "a sent log may begin with a line that was cut short" with scenarios {
  check_log("team.log", "dig\nalert-1799280020-1 <ann@example.com>\n", 1, "relay")
}

test "a sent log may begin with zero bytes, and have anything after its first line" with scenarios {
  check_log(
    "team.log",
    "\0\0\0\0\nalert-1799280020-1 <ann@example.com>\nchecked by hand\n",
    1,
    "relay",
  )
}

// What follows a start of "alert-" or "digest-" on a file's first line that isn't empty.
type LineEnd = end_of_file | line_break(rest: List<u8>) | more(next: LineByte, rest: List<u8>)
type LineByte = u8 where it is not (0 | '\n' | '\r')
type Small = Int where 0 <= it <= 7

test "any file is used if it begins as a sent log does, and otherwise refused and left unchanged" (
  blank_lines: Small,
  is_digest: Bool,
  cut_off: Small,
  line_end: LineEnd,
  zeros_at: List<Small>,
) with scenarios {
  (word, line_break) = (if is_digest { "digest-" } else { "alert-" }, each("\n", "\r\n"))
  start = word[..max(word.size - cut_off, 1)]
  var file = concat([line_break.repeat(blank_lines), start]), is_log = true
  match line_end {
    :end_of_file => {}
    :line_break(rest) => file.append(concat([line_break, rest]))
    :more(next, rest) => {
      if start != word and next == word[start.size] { return }  // That's just a longer start.
      file.append(concat([[next], rest]))
      is_log = start == word
    }
  }

  for at in zeros_at { file.insert(min(at, file.size), 0) }
  on_machine(two_entries, () => {
    write_file("log", file)
    (command, since) = (send_command(both, "--sent-log log"), checkpoint())
    run = run_command(command)
    expect (run.exit_code, inbox(since, "ann"))
      == if is_log { (0, two_entries_subjects) } else { (2, []) }
    expect is_log or read_file_bytes("log") == file
  })
}

test "a file of one short line is a sent log only if that is blank or could start a key"
    with scenarios {
  byte = u8(each(0..256))
  on_machine(two_entries, () => {
    write_file("log", concat(["\n\0", [byte], "\n"]))
    is_log = byte is 0 | '\n' | '\r' | 'a' | 'd'
    expect run_command(send_command(both, "--sent-log log")).exit_code == if is_log { 0 } else { 2 }
  })
}

test "--verbose shows an attempt to connect that fails, and then the error" with scenarios {
  options = each("--tls off", "--tls implicit --history past")
  on_machine(silent_pass, () => {
    (command, relay) = (send_command(both, options), mail_relay_address("smtp"))
    set_peer("smtp", :down)
    (plain, run) = (run_command(command), run_command(command.replace("send", "send --verbose")))
    expect run == CommandResult {
      exit_code: 1,
      stdout: "Pass digest: no valid frames\n",
      stderr: "* connecting to {relay}\n{plain.stderr}",
    }

    expect plain.stderr.starts_with("beacon-mail: can't reach the relay: ")
  })
}

test "--verbose shows nothing of a run that doesn't try to connect" with scenarios {
  on_machine(silent_pass + [("notes.txt", "Pass 412: nothing heard\n")], () => {
    expect run_command(send_command(both, "--tls off --sent-log notes.txt --verbose"))
      == CommandResult {
        exit_code: 2,
        stdout: "Pass digest: no valid frames\n",
        stderr: "beacon-mail: \"notes.txt\" isn't a sent log\n",
      }
  })
}

test "preview doesn't take --verbose" with scenarios {
  on_machine(silent_pass, () => {
    run = run_command("preview north.cap --verbose")
    expect (run.exit_code, run.stdout) == (2, "")
    expect run.stderr.contains("verbose")
  })
}

test "--verbose only adds its lines, whatever the relay does" with scenarios {
  on_machine(two_entries, () => {
    (command, since) = (send_command(both), checkpoint())
    set_peer("smtp", each(:ok, :down, :stall, :drop, :status(451), :status(550)))
    plain = run_command("{command} --sent-log plain.log --history plain.past")
    (plain_inbox, later) = (inbox(since, "ann"), checkpoint())
    run = run_command("{command} --sent-log verbose.log --history verbose.past --verbose")
    expect (run.exit_code, run.stdout) == (plain.exit_code, plain.stdout)
    expect inbox(later, "ann") == plain_inbox
    expect read_file("verbose.log") == read_file("plain.log")
    expect read_file_bytes("verbose.past") == read_file_bytes("plain.past")
    expect run.stderr.starts_with("* connecting to ")
    expect run.stderr.lines().filter(line => line[..2] is not "* " | "> " | "< ")
      == plain.stderr.lines()
  })
}

test "a warning about the sent log follows the conversation for its mail" with scenarios {
  on_machine(two_entries, () => {
    write_file("sent-mail.log", "")
    set_disk_fault(:full)
    run = run_command(send_command(both, "--verbose"))
    for subject in two_entries_subjects {
      expect run.stderr.contains(
        "> QUIT\nbeacon-mail: warning: another run may send \"{subject}\" again"
      )
    }
  })
}

test "each 22 bytes of noise count as a failed frame, and so does any rest" with scenarios {
  on_machine(silent_pass, () => {
    (whole, with_rest) = ("x".repeat(22), "x".repeat(23))
    write_file("north.cap", whole)
    write_file("s.cap", with_rest)
    stdout = """
      Subject: Pass digest: no valid frames

      No valid frame was received.

      Stations
        north.cap  0 valid, 1 failed checksum
        s.cap      0 valid, 2 failed checksum


      """
    expect run_command("preview north.cap s.cap") == CommandResult { stdout }
    expect read_file("north.cap") == whole and read_file("s.cap") == with_rest
  })
}

test "a missing capture or a bad option stops a send before it prints anything" with scenarios {
  (options, error) = each(
    ("east.cap", "\"east.cap\": no such file or folder"),
    ("--to bo", "isn't an email address"),
    ("--user ops", "--user can't be used with --tls off"),
  )
  on_machine(silent_pass, () => {
    run = run_command(send_command(both, "--tls off {options}"))
    expect (run.exit_code, run.stdout) == (2, "")
    expect run.stderr.contains(error)
    expect read_file("north.cap") == ""
  })
}

test "an empty capture is refused as the sent log, however it's spelled" with scenarios {
  on_machine(silent_pass, () => {
    expect run_command(send_command(both, "--tls off --sent-log ./north.cap")) == CommandResult {
      exit_code: 2,
      stdout: "Pass digest: no valid frames\n",
      stderr: "beacon-mail: the sent log can't be one of the capture files\n",
    }

    expect read_file("north.cap") == ""
  })
}

test "a sent log may have a byte order mark, and lines that end in CR LF" with scenarios {
  check_log("team.log", "\u{feff}alert-1799280020-1 <ann@example.com>\r\n", 1, "relay")
}

test "a history is refused as the sent log" with scenarios {
  on_machine(silent_pass, () => {
    _ = send_pass(one_entry)
    before = read_file_bytes("past")
    expect run_command(send_command("north.cap", "--sent-log past")).exit_code == 2
    expect read_file_bytes("past") == before
  })
}
