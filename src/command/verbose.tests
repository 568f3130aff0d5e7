// What --verbose adds to a run. test/verbose.py checks the conversation, line by line.
import server/scenarios {
  CommandResult, checkpoint, mail_relay_address, read_file, read_file_bytes, run_command,
  set_disk_fault, set_peer, write_file,
}
import ../samples { beacon }
import ./machine {
  both, inbox, on_machine, send_command, silent_pass, two_entries, two_entries_subjects,
}

test "--verbose only adds its lines, whatever the relay does" with scenarios {
  on_machine(two_entries, () => {
    (command, since) = (send_command(both), checkpoint())
    set_peer("smtp", each(:ok, :down, :stall, :drop, :status(451), :status(550)))
    plain = run_command("{command} --sent-log plain.log --history plain.past")
    (plain_inbox, later) = (inbox(since, "ann"), checkpoint())
    run = run_command("{command} --sent-log verbose.log --history verbose.past --verbose")
    expect (run.exit_code, run.stdout) == (plain.exit_code, plain.stdout)
    expect inbox(later, "ann") == plain_inbox
    expect read_file("verbose.log") == read_file("plain.log")
    expect read_file_bytes("verbose.past") == read_file_bytes("plain.past")
    expect run.stderr.starts_with("* connecting to ")
    expect run.stderr.lines().filter(line => line[..2] is not "* " | "> " | "< ")
      == plain.stderr.lines()
  })
}

test "--verbose shows an attempt to connect that fails, and then the error" with scenarios {
  options = each("--tls off", "--tls implicit --history past")
  on_machine(silent_pass, () => {
    (command, relay) = (send_command(both, options), mail_relay_address("smtp"))
    set_peer("smtp", :down)
    (plain, run) = (run_command(command), run_command(command.replace("send", "send --verbose")))
    expect run == CommandResult {
      exit_code: 1,
      stdout: "Pass digest: no valid frames\n",
      stderr: "* connecting to {relay}\n{plain.stderr}",
    }

    expect plain.stderr.starts_with("beacon-mail: can't reach the relay: ")
  })
}

test "--verbose shows nothing of a run that doesn't try to connect" with scenarios {
  on_machine(silent_pass + [("notes.txt", "Pass 412: nothing heard\n")], () => {
    expect run_command(send_command(both, "--tls off --sent-log notes.txt --verbose"))
      == CommandResult {
        exit_code: 2,
        stdout: "Pass digest: no valid frames\n",
        stderr: "beacon-mail: \"notes.txt\" isn't a sent log\n",
      }
  })
}

test "a warning about the sent log follows the conversation for its mail" with scenarios {
  on_machine(two_entries, () => {
    write_file("sent-mail.log", "")
    set_disk_fault(:full)
    run = run_command(send_command(both, "--verbose"))
    for subject in two_entries_subjects {
      expect run.stderr.contains(
        "> QUIT\nbeacon-mail: warning: another run may send \"{subject}\" again"
      )
    }
  })
}

test "preview doesn't take --verbose" with scenarios {
  on_machine(silent_pass, () => {
    run = run_command("preview north.cap --verbose")
    expect (run.exit_code, run.stdout) == (2, "")
    expect run.stderr.contains("verbose")
  })
}
