// What `preview` prints without a history. src/pass_model.tests tries it on generated passes.
import server/scenarios { CommandResult, read_file, run_command, write_file }
import ../samples { beacon }
import ./machine { both, on_machine, silent_pass, two_entries, two_entries_subjects }

test "preview prints the pass's mail in order" with scenarios {
  on_machine(two_entries, () => {
    run = run_command("preview {both}")
    expect run.exit_code == 0
    printed = run.stdout.lines().filter_map(line => line.strip_prefix("Subject: "))
    expect printed.map(subject => copy subject) == two_entries_subjects
  })
}

test "each 22 bytes of noise count as a failed frame, and so does any rest" with scenarios {
  on_machine(silent_pass, () => {
    (whole, with_rest) = ("x".repeat(22), "x".repeat(23))
    write_file("north.cap", whole)
    write_file("s.cap", with_rest)
    stdout = """
      Subject: Pass digest: no valid frames

      No valid frame was received.

      Stations
        north.cap  0 valid, 1 failed checksum
        s.cap      0 valid, 2 failed checksum


      """
    expect run_command("preview north.cap s.cap") == CommandResult { stdout }
    expect read_file("north.cap") == whole and read_file("s.cap") == with_rest
  })
}

test "a capture file that can't be read stops the run" with scenarios {
  on_machine(two_entries, () => {
    expect run_command("preview north.cap east.cap") == CommandResult {
      exit_code: 2,
      stderr: "beacon-mail: \"east.cap\": no such file or folder\n",
    }

    expect run_command("preview").exit_code == 2
  })
}
