// The command lines that `send` refuses before it does anything.
import shlex
import server/scenarios { CommandResult, checkpoint, read_file, run_command }
import ../samples { beacon }
import ./machine { both, inbox, on_machine, send_command, silent_pass, two_entries }

test "a missing capture or a bad option stops a send before it prints anything" with scenarios {
  (options, error) = each(
    ("east.cap", "\"east.cap\": no such file or folder"),
    ("--to bo", "isn't an email address"),
    ("--user ops", "--user can't be used with --tls off"),
  )
  on_machine(silent_pass, () => {
    run = run_command(send_command(both, "--tls off {options}"))
    expect (run.exit_code, run.stdout) == (2, "")
    expect run.stderr.contains(error)
    expect read_file("north.cap") == ""
  })
}

test "a bad address is refused before anything is sent" with scenarios {
  on_machine(two_entries, () => {
    (command, since) = (send_command(both, "--to bo"), checkpoint())
    run = run_command(command)
    expect run.exit_code == 2
    expect run.stderr.contains("isn't an email address")
    expect inbox(since, "ann") == []
  })
}

test "a sender that can't be used is a bad option, and not a reason to run again" with scenarios {
  on_machine(two_entries, () => {
    run = run_command(send_command(both).replace("ops@example.com", "ops@ground_station.example"))
    expect run.exit_code == 2
    expect run.stderr.starts_with("beacon-mail: --from: ")
  })
}

test "with a working relay, any address is either refused at once or gets all the mail through"
    with scenarios {
  mark = Char(u8(each(32..127)))
  address = each("x{mark}y@example.com", "ops@x{mark}y.example", "ops@[1{mark}2]")
  replaced = each("ops@example.com", "ann@example.com")
  on_machine(two_entries, () => {
    (command, since) = (send_command(both).replace(replaced, shlex.join([address])), checkpoint())
    run = run_command(command)
    expect (run.exit_code, since.outgoing_calls("MAIL").size) is (0, 3) | (2, 0)
  })
}

test "a login needs a password and encryption" with scenarios {
  on_machine(two_entries, () => {
    expect run_command(send_command(both, "--user ops")) == CommandResult {
      exit_code: 2,
      stderr: "beacon-mail: --user needs RELAY_PASSWORD to be set\n",
    }

    expect run_command(send_command(both, "--user ops --tls off")) == CommandResult {
      exit_code: 2,
      stderr: "beacon-mail: --user can't be used with --tls off\n",
    }
  })
}
