// Prints a pass's mail, and how far a run has got.
import io
import ./backlog { KeptLines }
import ./history_file { WriteFailure }
import ./letter { Letter }
import ./pass { PassMail }

fn print_letter(letter: Letter) { Console.print("Subject: {letter.subject}\n\n{letter.body}") }

pub fn print_mail(mail: PassMail) {
  for alert in mail.alerts { print_letter(alert) }
  print_letter(mail.digest)
}

// The mail matters more than what's printed about it, so output that's lost is only a warning.
pub fn print_progress(lines: Str) {
  io.write_stdout(concat([KeptLines.take_for_output(), lines, "\n"])) catch e {
    io.print_error("beacon-mail: warning: output was lost: {e}")
  }
}

pub fn print_subjects(mail: PassMail) {
  print_progress((mail.alerts + [mail.digest]).map(letter => letter.subject).join("\n"))
}

pub fn warn_of(failure: WriteFailure) {
  warning = "this run may be missing from the history: {failure.reason}"
  advice = if failure.is_new {
    ". Run it again, since a later alert may be lost until then."
  } else {
    ""
  }

  io.print_error("beacon-mail: warning: {warning}{advice}")
}
