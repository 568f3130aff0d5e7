// Which files are taken as the history, and which are refused.
import server/scenarios {
  CommandResult, checkpoint, read_file, read_file_bytes, run_command, set_peer, write_file,
}
import ../samples { beacon, file_of, letters_of, mail_alone, nominal, subjects_of }
import ./machine { at, on_machine, one_entry, send_command, send_pass, silent_pass, silent_preview }

test "preview takes a missing history as empty, and doesn't make it" with scenarios {
  on_machine(silent_pass, () => {
    expect run_command("preview north.cap --history past")
      == CommandResult { stdout: silent_preview }
    expect read_file("past") is none
  })
}

test "an empty file is an empty history" with scenarios {
  on_machine(silent_pass, () => {
    write_file("past", "")
    command = send_command("north.cap", "--history past")
    set_peer("smtp", :down)
    run = run_command(command)
    expect (run.exit_code, run.stdout) == (1, "Pass digest: no valid frames\n")
    expect run.stderr.contains("relay")
    expect read_file("past") == ""
  })
}

test "a run with no valid frame makes no history" with scenarios {
  on_machine(silent_pass, () => {
    expect send_pass([]).printed == ["Pass digest: no valid frames"]
    expect read_file("past") is none
  })
}

// Expects both commands to print what they would without a history, and to change nothing.
fn check_refused(name: Str) {
  (command, since, before) =
    (send_command("north.cap", "--history {name}"), checkpoint(), read_file_bytes(name))
  sending = run_command(command)
  expect sending.stdout == "{subjects_of(letters_of(mail_alone(one_entry))).join("\n")}\n"
  previewing = run_command("preview north.cap --history {name}")
  expect previewing.stdout == run_command("preview north.cap").stdout
  for run in [sending, previewing] { expect run.exit_code == 2 and run.stderr.contains("history") }

  expect since.outgoing_calls("MAIL") == []
  expect read_file_bytes(name) == before
}

test "a capture, a sent log, a folder or a device is refused as the history" with scenarios {
  on_machine(silent_pass, () => {
    _ = send_pass(one_entry, "--sent-log old.log")
    write_file("old.cap", file_of([at(0, 1, nominal)]))
    write_file("folder/file", "")
    check_refused(each("./north.cap", "old.cap", "old.log", "folder", "old.cap/past", "/dev/null"))
  })
}

test "any other file is refused as the history" (first: u8, rest: List<u8>) with scenarios {
  on_machine(silent_pass, () => {
    write_file("north.cap", file_of(one_entry))
    write_file("past", concat([each("", "beacon-mail history\n"), [first], rest]))
    check_refused("past")
  })
}

test "preview refuses a file that isn't a history, and still prints the mail" with scenarios {
  on_machine(silent_pass, () => {
    write_file("notes.txt", "Pass 412: nothing heard\n")
    expect run_command("preview north.cap --history notes.txt") == CommandResult {
      exit_code: 2,
      stdout: silent_preview,
      stderr: "beacon-mail: \"notes.txt\" isn't a history\n",
    }

    expect read_file("notes.txt") == "Pass 412: nothing heard\n"
  })
}

test "an empty capture of the run is refused as the history" with scenarios {
  on_machine(silent_pass, () => {
    for command in [
      send_command("north.cap", "--history north.cap"),
      "preview north.cap --history north.cap",
    ] {
      run = run_command(command)
      expect (run.exit_code, run.stderr)
        == (2, "beacon-mail: the history can't be one of the capture files\n")
    }
  })
}

test "preview still prints the mail if its history is a capture by another name" with scenarios {
  on_machine(silent_pass, () => {
    expect run_command("preview north.cap --history ./north.cap") == CommandResult {
      exit_code: 2,
      stdout: silent_preview,
      stderr: "beacon-mail: the history can't be one of the capture files\n",
    }

    expect read_file("north.cap") == ""
  })
}

test "the history can't be the sent log, even before there is one" with scenarios {
  on_machine(silent_pass, () => {
    expect run_command(send_command("north.cap", "--history ./sent-mail.log")) == CommandResult {
      exit_code: 2,
      stdout: "Pass digest: no valid frames\n",
      stderr: "beacon-mail: the history can't be the sent log\n",
    }

    expect read_file("sent-mail.log") is none
  })
}

test "a silent pass is refused if its sent log can't be made, or its history is a folder"
    with scenarios {
  (options, blamed) =
    each(("--history past --sent-log gone/team.log", "sent log"), ("--history disk", "history"))
  on_machine(silent_pass, () => {
    write_file("disk/past", "")
    run = run_command(send_command("north.cap", "--tls off {options}"))
    expect (run.exit_code, run.stdout) == (2, "Pass digest: no valid frames\n")
    expect run.stderr.contains(blamed)
  })
}
