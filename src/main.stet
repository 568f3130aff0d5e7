// The command line: reads a pass's capture files, and prints its mail.
import cli
import io
import printf
import ./capture { Capture }
import ./letter { Letter }
import ./pass

// Decodes a pass's beacon frames, and mails the team its safe-mode alerts and then its digest.
type Command =
  | preview(capture: CaptureFiles)  // print the pass's mail, and send nothing

Command is cli.Cli

type CaptureFiles = List<cli.File> where it.size > 0

fn read_captures(files: [cli.File]) -> List<Capture> {
  files.map(file => capture.read(printf.replace_control_chars(file.text()), io.read(file.path())))
}

fn print_letter(letter: Letter) { Console.print("Subject: {letter.subject}\n\n{letter.body}") }

fn preview(files: [cli.File]) {
  mail = pass.mail_for(read_captures(files), Clock.now())
  for alert in mail.alerts { print_letter(alert) }
  print_letter(mail.digest)
}

fn main() -> u8 {
  command = cli.read<Command>("beacon-mail") catch e { return cli.report(e) }
  match command {
    :preview(files) => preview(files) catch e { return io.report(2, "beacon-mail: {e}") }
  }

  0
}
