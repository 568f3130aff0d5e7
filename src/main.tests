// These tests run the real main on a simulated machine.
import shlex
import server/scenarios {
  CommandResult, checkpoint, mail_relay_address, read_file, read_file_bytes, run_command,
  set_certificate_problem, set_disk_fault, set_peer, write_file,
}
import ./samples { beacon, file_of, nominal, safe }
import ./command/machine {
  both, inbox, on_machine, send_command, silent_pass, two_entries, two_entries_subjects,
}

test "preview prints the pass's mail in order" with scenarios {
  on_machine(two_entries, () => {
    run = run_command("preview {both}")
    expect run.exit_code == 0
    printed = run.stdout.lines().filter_map(line => line.strip_prefix("Subject: "))
    expect printed.map(subject => copy subject) == two_entries_subjects
  })
}

test "a capture file that can't be read stops the run" with scenarios {
  on_machine(two_entries, () => {
    expect run_command("preview north.cap east.cap") == CommandResult {
      exit_code: 2,
      stderr: "beacon-mail: \"east.cap\": no such file or folder\n",
    }

    expect run_command("preview").exit_code == 2
  })
}

test "everyone gets each alert once, and then the digest" with scenarios {
  on_machine(two_entries, () => {
    since = checkpoint()
    expect run_command(send_command(both, "--to bo@example.com --to ANN@example.com"))
      == CommandResult {
        stdout: "{two_entries_subjects.join("\n")}\nSent 3 mails. Nothing is left to send.\n",
      }

    expect inbox(since, "ann") == two_entries_subjects
    expect inbox(since, "bo") == two_entries_subjects
    expect since.outgoing_calls("MAIL").size == 6
    expect since.outgoing_calls("MAIL")[0].body.contains("Flags set:       low battery (0x01)")
  })
}

test "an entry gets its alert whichever capture it's in" with scenarios {
  on_machine(two_entries, () => {
    write_file("east.cap", file_of([beacon(6, nominal), beacon(7, safe)]))
    captures = each(
      "east.cap {both}",
      "north.cap east.cap south.cap",
      "{both} east.cap",
      "{both} north.cap east.cap",
    )
    (command, since) = (send_command(captures), checkpoint())
    expect run_command(command).exit_code == 0
    expect inbox(since, "ann") == [
      two_entries_subjects[0],
      two_entries_subjects[1],
      "SAFE MODE entered at 2027-01-07T00:01:10Z",
      "Pass digest 2027-01-07T00:00:10Z: 3 safe-mode entries, last mode safe",
    ]
  })
}

test "the operator sees the alerts even if the relay fails" with scenarios {
  on_machine(two_entries, () => {
    command = send_command(both)
    set_peer("smtp", each(:down, :stall, :drop, :status(451), :status(550)))
    run = run_command(command)
    expect run.exit_code == 1
    expect run.stdout.lines().map(line => copy line) == two_entries_subjects
  })
}

test "nothing is sent to a relay whose certificate is wrong" with scenarios {
  on_machine(two_entries, () => {
    (command, since) = (send_command(both), checkpoint())
    set_certificate_problem("smtp", :wrong_host)
    run = run_command(command)
    expect run.exit_code == 1
    expect run.stderr.starts_with("beacon-mail: can't secure the connection: ")
    expect inbox(since, "ann") == []
  })
}

test "a bad address is refused before anything is sent" with scenarios {
  on_machine(two_entries, () => {
    (command, since) = (send_command(both, "--to bo"), checkpoint())
    run = run_command(command)
    expect run.exit_code == 2
    expect run.stderr.contains("isn't an email address")
    expect inbox(since, "ann") == []
  })
}

test "a sender that can't be used is a bad option, and not a reason to run again" with scenarios {
  on_machine(two_entries, () => {
    run = run_command(send_command(both).replace("ops@example.com", "ops@ground_station.example"))
    expect run.exit_code == 2
    expect run.stderr.starts_with("beacon-mail: --from: ")
  })
}

test "with a working relay, any address is either refused at once or gets all the mail through"
    with scenarios {
  mark = Char(u8(each(32..127)))
  address = each("x{mark}y@example.com", "ops@x{mark}y.example", "ops@[1{mark}2]")
  replaced = each("ops@example.com", "ann@example.com")
  on_machine(two_entries, () => {
    (command, since) = (send_command(both).replace(replaced, shlex.join([address])), checkpoint())
    run = run_command(command)
    expect (run.exit_code, since.outgoing_calls("MAIL").size) is (0, 3) | (2, 0)
  })
}

test "a login needs a password and encryption" with scenarios {
  on_machine(two_entries, () => {
    expect run_command(send_command(both, "--user ops")) == CommandResult {
      exit_code: 2,
      stderr: "beacon-mail: --user needs RELAY_PASSWORD to be set\n",
    }

    expect run_command(send_command(both, "--user ops --tls off")) == CommandResult {
      exit_code: 2,
      stderr: "beacon-mail: --user can't be used with --tls off\n",
    }
  })
}

test "--verbose shows an attempt to connect that fails, and then the error" with scenarios {
  options = each("--tls off", "--tls implicit --history past")
  on_machine(silent_pass, () => {
    (command, relay) = (send_command(both, options), mail_relay_address("smtp"))
    set_peer("smtp", :down)
    (plain, run) = (run_command(command), run_command(command.replace("send", "send --verbose")))
    expect run == CommandResult {
      exit_code: 1,
      stdout: "Pass digest: no valid frames\n",
      stderr: "* connecting to {relay}\n{plain.stderr}",
    }

    expect plain.stderr.starts_with("beacon-mail: can't reach the relay: ")
  })
}

test "--verbose shows nothing of a run that doesn't try to connect" with scenarios {
  on_machine(silent_pass + [("notes.txt", "Pass 412: nothing heard\n")], () => {
    expect run_command(send_command(both, "--tls off --sent-log notes.txt --verbose"))
      == CommandResult {
        exit_code: 2,
        stdout: "Pass digest: no valid frames\n",
        stderr: "beacon-mail: \"notes.txt\" isn't a sent log\n",
      }
  })
}

test "preview doesn't take --verbose" with scenarios {
  on_machine(silent_pass, () => {
    run = run_command("preview north.cap --verbose")
    expect (run.exit_code, run.stdout) == (2, "")
    expect run.stderr.contains("verbose")
  })
}

test "--verbose only adds its lines, whatever the relay does" with scenarios {
  on_machine(two_entries, () => {
    (command, since) = (send_command(both), checkpoint())
    set_peer("smtp", each(:ok, :down, :stall, :drop, :status(451), :status(550)))
    plain = run_command("{command} --sent-log plain.log --history plain.past")
    (plain_inbox, later) = (inbox(since, "ann"), checkpoint())
    run = run_command("{command} --sent-log verbose.log --history verbose.past --verbose")
    expect (run.exit_code, run.stdout) == (plain.exit_code, plain.stdout)
    expect inbox(later, "ann") == plain_inbox
    expect read_file("verbose.log") == read_file("plain.log")
    expect read_file_bytes("verbose.past") == read_file_bytes("plain.past")
    expect run.stderr.starts_with("* connecting to ")
    expect run.stderr.lines().filter(line => line[..2] is not "* " | "> " | "< ")
      == plain.stderr.lines()
  })
}

test "a warning about the sent log follows the conversation for its mail" with scenarios {
  on_machine(two_entries, () => {
    write_file("sent-mail.log", "")
    set_disk_fault(:full)
    run = run_command(send_command(both, "--verbose"))
    for subject in two_entries_subjects {
      expect run.stderr.contains(
        "> QUIT\nbeacon-mail: warning: another run may send \"{subject}\" again"
      )
    }
  })
}

test "each 22 bytes of noise count as a failed frame, and so does any rest" with scenarios {
  on_machine(silent_pass, () => {
    (whole, with_rest) = ("x".repeat(22), "x".repeat(23))
    write_file("north.cap", whole)
    write_file("s.cap", with_rest)
    stdout = """
      Subject: Pass digest: no valid frames

      No valid frame was received.

      Stations
        north.cap  0 valid, 1 failed checksum
        s.cap      0 valid, 2 failed checksum


      """
    expect run_command("preview north.cap s.cap") == CommandResult { stdout }
    expect read_file("north.cap") == whole and read_file("s.cap") == with_rest
  })
}

test "a missing capture or a bad option stops a send before it prints anything" with scenarios {
  (options, error) = each(
    ("east.cap", "\"east.cap\": no such file or folder"),
    ("--to bo", "isn't an email address"),
    ("--user ops", "--user can't be used with --tls off"),
  )
  on_machine(silent_pass, () => {
    run = run_command(send_command(both, "--tls off {options}"))
    expect (run.exit_code, run.stdout) == (2, "")
    expect run.stderr.contains(error)
    expect read_file("north.cap") == ""
  })
}
