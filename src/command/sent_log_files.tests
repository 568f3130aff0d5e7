// Which files are taken as the sent log, and which are refused.
import server/scenarios {
  CommandResult, checkpoint, read_file, read_file_bytes, run_command, set_peer, write_file,
}
import ../samples { beacon, file_of, nominal }
import ./machine {
  both, inbox, on_machine, one_entry, send_command, send_pass, silent_pass, two_entries,
  two_entries_subjects,
}

test "nothing is sent if the log can't be opened" with scenarios {
  on_machine(two_entries, () => {
    (command, since) = (send_command(both, "--sent-log missing/log"), checkpoint())
    run = run_command(command)
    expect run.exit_code == 2
    expect run.stderr.starts_with("beacon-mail: can't open the sent log: ")
    expect inbox(since, "ann") == []
  })
}

test "the sent log can't be a capture file" with scenarios {
  on_machine(two_entries, () => {
    run = run_command(send_command(both, "--sent-log south.cap"))
    expect run.exit_code == 2
    expect run.stderr == "beacon-mail: the sent log can't be one of the capture files\n"
  })
}

test "an empty capture is refused as the sent log, however it's spelled" with scenarios {
  on_machine(silent_pass, () => {
    expect run_command(send_command(both, "--tls off --sent-log ./north.cap")) == CommandResult {
      exit_code: 2,
      stdout: "Pass digest: no valid frames\n",
      stderr: "beacon-mail: the sent log can't be one of the capture files\n",
    }

    expect read_file("north.cap") == ""
  })
}

test "another pass's capture is refused as the sent log, and left unchanged" with scenarios {
  on_machine(two_entries, () => {
    last_pass = file_of([beacon(0, nominal)])
    write_file("old.cap", last_pass)
    (command, since) = (send_command(both, "--sent-log old.cap"), checkpoint())
    expect run_command(command) == CommandResult {
      exit_code: 2,
      stdout: "{two_entries_subjects.join("\n")}\n",
      stderr: "beacon-mail: \"old.cap\" isn't a sent log\n",
    }

    expect inbox(since, "ann") == []
    expect read_file_bytes("old.cap") == last_pass
  })
}

test "a history is refused as the sent log" with scenarios {
  on_machine(silent_pass, () => {
    _ = send_pass(one_entry)
    before = read_file_bytes("past")
    expect run_command(send_command("north.cap", "--sent-log past")).exit_code == 2
    expect read_file_bytes("past") == before
  })
}

// Sends a silent pass through a relay that's down, so a log that's accepted gives exit code 1.
fn check_log(name: Str, contents: Str, exit_code: u8, error_has: Str) {
  on_machine(silent_pass + [(name, contents)], () => {
    command = send_command(both, if name == "sent-mail.log" { "" } else { "--sent-log {name}" })
    set_peer("smtp", :down, optional: exit_code == 2)  // A refusal never reaches the relay.
    run = run_command(command)
    expect (run.exit_code, run.stdout) == (exit_code, "Pass digest: no valid frames\n")
    expect run.stderr.contains(error_has)
    expect read_file(name) == contents
  })
}

test "a file isn't a sent log just because a later line could be in one" with scenarios {
  notes = "alerts to look at\nalert-1799280020-1 <ann@example.com>\n"
  check_log("notes.txt", notes, 2, "isn't a sent log")
}

test "the default log is refused too if it's some other file" with scenarios {
  check_log("sent-mail.log", "\n\nPass 412: nothing heard\n", 2, "isn't a sent log")
}

test "a sent log may begin with a line that was cut short" with scenarios {
  check_log("team.log", "dig\nalert-1799280020-1 <ann@example.com>\n", 1, "relay")
}

test "a sent log may begin with zero bytes, and have anything after its first line" with scenarios {
  check_log(
    "team.log",
    "\0\0\0\0\nalert-1799280020-1 <ann@example.com>\nchecked by hand\n",
    1,
    "relay",
  )
}

test "a sent log may have a byte order mark, and lines that end in CR LF" with scenarios {
  check_log("team.log", "\u{feff}alert-1799280020-1 <ann@example.com>\r\n", 1, "relay")
}

// What follows a start of "alert-" or "digest-" on a file's first line that isn't empty.
type LineEnd = end_of_file | line_break(rest: List<u8>) | more(next: LineByte, rest: List<u8>)
type LineByte = u8 where it is not (0 | '\n' | '\r')
type Small = Int where 0 <= it <= 7

test "any file is used if it begins as a sent log does, and otherwise refused and left unchanged" (
  blank_lines: Small,
  is_digest: Bool,
  cut_off: Small,
  line_end: LineEnd,
  zeros_at: List<Small>,
) with scenarios {
  (word, line_break) = (if is_digest { "digest-" } else { "alert-" }, each("\n", "\r\n"))
  start = word[..max(word.size - cut_off, 1)]
  var file = concat([line_break.repeat(blank_lines), start]), is_log = true
  match line_end {
    :end_of_file => {}
    :line_break(rest) => file.append(concat([line_break, rest]))
    :more(next, rest) => {
      if start != word and next == word[start.size] { return }  // That's just a longer start.
      file.append(concat([[next], rest]))
      is_log = start == word
    }
  }

  for at in zeros_at { file.insert(min(at, file.size), 0) }
  on_machine(two_entries, () => {
    write_file("log", file)
    (command, since) = (send_command(both, "--sent-log log"), checkpoint())
    run = run_command(command)
    expect (run.exit_code, inbox(since, "ann"))
      == if is_log { (0, two_entries_subjects) } else { (2, []) }
    expect is_log or read_file_bytes("log") == file
  })
}

test "a file of one short line is a sent log only if that is blank or could start a key"
    with scenarios {
  byte = u8(each(0..256))
  on_machine(two_entries, () => {
    write_file("log", concat(["\n\0", [byte], "\n"]))
    is_log = byte is 0 | '\n' | '\r' | 'a' | 'd'
    expect run_command(send_command(both, "--sent-log log")).exit_code == if is_log { 0 } else { 2 }
  })
}
