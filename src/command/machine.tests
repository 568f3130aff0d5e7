// What the tests in this folder share. They all run the real main, on a simulated machine.
import server/scenarios { Checkpoint, checkpoint, mail_relay_address, run_command, write_file }
import ../frame { Frame, Mode }
import ../letter { Letter }
import ../main
import ../samples { beacon, beacon_at, file_of, nominal, safe, start_time, subjects_of }

pub fn on_machine(files: [(Str, [u8])], scene: fn()) {
  scenarios.run(main.main, autostart: false, files: files, scene)
}

pub const both = "north.cap south.cap"

pub const silent_pass: [(Str, [u8])] = [("north.cap", ""), ("south.cap", "")]

// What `preview north.cap` prints for it.
pub const silent_preview = """
  Subject: Pass digest: no valid frames

  No valid frame was received.

  Stations
    north.cap  0 valid, 0 failed checksum


  """

// Both stations hear the first entry into safe mode, and only south hears the second.
pub const two_entries: [(Str, [u8])] = [
  ("north.cap", file_of([beacon(1, nominal), beacon(2, safe, 0x01), beacon(3, nominal)])),
  ("south.cap", file_of([beacon(1, nominal), beacon(2, safe, 0x01), beacon(5, safe, 0x08)])),
]

pub const two_entries_subjects: List<Text> = [
  "SAFE MODE entered at 2027-01-07T00:00:20Z",
  "SAFE MODE entered at 2027-01-07T00:00:50Z",
  "Pass digest 2027-01-07T00:00:10Z: 2 safe-mode entries, last mode safe",
]

// Sends to Ann, through the peer "smtp".
pub fn send_command(captures: Str, options: Str = "") -> Text {
  relay = mail_relay_address("smtp")
  "send {captures} --relay {relay} --from ops@example.com --to ann@example.com {options}".trim()
}

// Everything that the relay has been given, once for each recipient.
pub fn letters_sent(since: Checkpoint) -> List<Letter> {
  since.outgoing_calls("MAIL").map(call => letter_in(call))
}

fn letters_to(since: Checkpoint, name: Str) -> List<Letter> {
  since.outgoing_calls("MAIL {name}@example.com").map(call => letter_in(call))
}

fn letter_in(call: scenarios.OutgoingCall) -> Letter {
  Letter {
    key: call.header("message-id").trim_prefix("<").trim_suffix("@example.com>"),
    subject: call.header("subject"),
    body: call.body.replace("\r\n", "\n"),
  }
}

pub fn inbox(since: Checkpoint, name: Str) -> List<Text> { subjects_of(letters_to(since, name)) }

// A mail is repeated if a fault came between sending it and logging it. Its Message-ID is the same,
// so a mailbox can hide the second copy.
pub fn subjects_without_copies(since: Checkpoint) -> List<Text> {
  Map.of(letters_sent(since), letter => (letter.key, letter.subject)).values()
}

// A frame from this many seconds after `start_time`.
pub fn at(seconds: u32, counter: Int, mode: Mode, flags: u8 = 0) -> Frame {
  Frame { ..beacon_at(start_time + seconds, counter, mode), flags }
}

pub const one_entry: List<Frame> = [at(0, 1, nominal), at(10, 2, safe)]

pub data Outcome { printed: List<Text>, ann: List<Letter>, bo: List<Letter> }

// Sends a pass that only north heard, and expects that to succeed.
pub fn send_pass(frames: [Frame], options: Str = "--history past") -> Outcome {
  write_file("north.cap", file_of(frames))
  (command, since) = (send_command("north.cap", options), checkpoint())
  run = run_command(command)
  expect (run.exit_code, run.stderr) == (0, "")

  lines = run.stdout.lines()
  Outcome {
    printed: lines[..lines.size - 1].map(line => copy line),
    ann: letters_to(since, "ann"),
    bo: letters_to(since, "bo"),
  }
}
