// What `send` gives the relay, and what it does if the relay can't be used.
import server/scenarios {
  CommandResult, checkpoint, run_command, set_certificate_problem, set_peer, write_file,
}
import ../samples { beacon, file_of, nominal, safe }
import ./machine { both, inbox, on_machine, send_command, two_entries, two_entries_subjects }

test "everyone gets each alert once, and then the digest" with scenarios {
  on_machine(two_entries, () => {
    since = checkpoint()
    expect run_command(send_command(both, "--to bo@example.com --to ANN@example.com"))
      == CommandResult {
        stdout: "{two_entries_subjects.join("\n")}\nSent 3 mails. Nothing is left to send.\n",
      }

    expect inbox(since, "ann") == two_entries_subjects
    expect inbox(since, "bo") == two_entries_subjects
    expect since.outgoing_calls("MAIL").size == 6
    expect since.outgoing_calls("MAIL")[0].body.contains("Flags set:       low battery (0x01)")
  })
}

test "an entry gets its alert whichever capture it's in" with scenarios {
  on_machine(two_entries, () => {
    write_file("east.cap", file_of([beacon(6, nominal), beacon(7, safe)]))
    captures = each(
      "east.cap {both}",
      "north.cap east.cap south.cap",
      "{both} east.cap",
      "{both} north.cap east.cap",
    )
    (command, since) = (send_command(captures), checkpoint())
    expect run_command(command).exit_code == 0
    expect inbox(since, "ann") == [
      two_entries_subjects[0],
      two_entries_subjects[1],
      "SAFE MODE entered at 2027-01-07T00:01:10Z",
      "Pass digest 2027-01-07T00:00:10Z: 3 safe-mode entries, last mode safe",
    ]
  })
}

test "the operator sees the alerts even if the relay fails" with scenarios {
  on_machine(two_entries, () => {
    command = send_command(both)
    set_peer("smtp", each(:down, :stall, :drop, :status(451), :status(550)))
    run = run_command(command)
    expect run.exit_code == 1
    expect run.stdout.lines().map(line => copy line) == two_entries_subjects
  })
}

test "nothing is sent to a relay whose certificate is wrong" with scenarios {
  on_machine(two_entries, () => {
    (command, since) = (send_command(both), checkpoint())
    set_certificate_problem("smtp", :wrong_host)
    run = run_command(command)
    expect run.exit_code == 1
    expect run.stderr.starts_with("beacon-mail: can't secure the connection: ")
    expect inbox(since, "ann") == []
  })
}
