// These tests run the real main on a simulated machine.
import server/scenarios { CommandResult, run_command }
import ./samples { beacon, file_of, nominal, safe }

// Both stations hear the first entry into safe mode, and only south hears the second.
fn with_pass(scene: fn()) {
  north = file_of([beacon(1, nominal), beacon(2, safe, 0x01), beacon(3, nominal)])
  south = file_of([beacon(1, nominal), beacon(2, safe, 0x01), beacon(5, safe, 0x08)])
  scenarios.run(main, autostart: false, files: [("north", north), ("south", south)], scene)
}

const subjects: List<Text> = [
  "SAFE MODE entered at 2027-01-07T00:00:20Z",
  "SAFE MODE entered at 2027-01-07T00:00:50Z",
  "Pass digest 2027-01-07T00:00:10Z: 2 safe-mode entries, last mode safe",
]

test "preview prints the pass's mail in order" with scenarios {
  with_pass(() => {
    run = run_command("preview north south")
    expect run.exit_code == 0
    printed = run.stdout.lines().filter_map(line => line.strip_prefix("Subject: "))
    expect printed.map(subject => copy subject) == subjects
  })
}

test "a capture file that can't be read stops the run" with scenarios {
  with_pass(() => {
    expect run_command("preview north east")
      == CommandResult { exit_code: 2, stderr: "beacon-mail: \"east\": no such file or folder\n" }
    expect run_command("preview").exit_code == 2
  })
}
