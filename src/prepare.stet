// Makes a run's mail from its capture files, and from its history if it has one.
import cli
import io
import ./capture { Capture }
import ./capture_file { are_captures_of }
import ./clash
import ./failure { Failure }
import ./history_file { NotAHistory }
import ./output
import ./pass { PassMail }

// `is_unrecorded` means that the run had something new for the history, and couldn't write it.
pub data Prepared { mail: PassMail, is_unrecorded: Bool = false }

pub fn for_preview(files: [cli.File], history: cli.File?) -> PassMail {
  prepared = prepare(files, history, output.print_mail, (path, captures, written) => {
    Prepared { mail: history_file.preview(path, captures, written) }
  })

  prepared.mail
}

// This also records the run, if there's a history.
pub fn for_sending(files: [cli.File], history: cli.File?, sent_log: Path) -> Prepared {
  claim if succeeds {
    is_mail_of(files, result.mail) and pass.has_distinct_keys(result.mail)
  }

  claim if succeeds and history is not none {
    any history_file.record(_, _, _) returned made {
      made.mail == result.mail and made.is_unrecorded() == result.is_unrecorded
    }
  }

  // Without a history, nothing is recorded, and only reading the captures can fail.
  claim if history is none {
    history_file.record never called and (succeeds or capture_file.read_pass failed _)
  }

  prepare(files, history, output.print_subjects, (path, captures, written) => {
    clash.refuse_if_sent_log(path, sent_log)
    recording = history_file.record(path, captures, written)
    if recording.failure is some(failure) { output.warn_of(failure) }
    Prepared { mail: recording.mail, is_unrecorded: recording.is_unrecorded() }
  })
}

// The mail was made from just these files, with or without a history.
pub spec fn is_mail_of(files: [cli.File], mail: PassMail) -> Bool {
  (any pass.mail_for(captures, _) returned made {
    made == mail and are_captures_of(files, captures)
  })
    or any history_file.record(_, captures, _) returned made {
      made.mail == mail and are_captures_of(files, captures)
    }
}

// A history that's refused stops the command, but mustn't hide safe mode from the operator. So
// `print` is first given the mail that the run would have without one.
fn prepare(
  files: [cli.File],
  history: cli.File?,
  print: fn(PassMail),
  use_history: fn(Path, [Capture], Moment) -> Prepared fails Failure | io.Error | NotAHistory,
) -> Prepared {
  (captures, written) = capture_file.read_pass(files)
  named = history else return Prepared { mail: pass.mail_for(captures, written) }
  {
    clash.refuse_if_capture("the history", named.path(), files)
    use_history(named.path(), captures, written)
  } catch e {
    print(pass.mail_for(captures, written))
    fail match e {
      Failure(failure) => failure
      io.Error(reason) => Failure.not_started("can't open the history: {reason}")
      NotAHistory(_) => Failure.not_started("\"{named.text()}\" isn't a history")
    }
  }
}
