// The command line: its options, the steps of `send` and `preview`, and the exit code.
import cli
import file_details
import io
import settings
import system
import tasks
import unix { Stderr }
import ./backlog { KeptLines }
import ./clash
import ./delivery { Email, Mailer, SentLog }
import ./failure { Failure }
import ./history_file
import ./login { Login }
import ./mailer { RelayMailer }
import ./output
import ./pass { PassMail }
import ./prepare { Prepared }
import ./relay { Encryption, Relay, Sender }
import ./sent_file { SentFile }

// A transcript can fill a pipe whose reader is waiting for the program to exit.
const last_wait_if_verbose = 5s

// Decodes a pass's beacon frames, and mails the team its safe-mode alerts and then its digest.
type Command =
  | send(capture: CaptureFiles, SendOptions)        // mail the pass's alerts and digest
  | preview(capture: CaptureFiles, PreviewOptions)  // print the pass's mail, and send nothing

Command is cli.Cli

data SendOptions {
  relay: settings.Peer,         // the SMTP relay
  tls: Encryption = :starttls,  // how to encrypt; port 465 needs implicit
  user: Text?,                  // sign in as NAME, with the password in RELAY_PASSWORD
  from: Sender,                 // the sender
  to: Team,                     // a recipient
  sent_log: cli.File?,          // the record of what's been sent (default: sent-mail.log)
  history: cli.File?,           // remember the spacecraft between passes in FILE
  verbose: Bool,                // show the conversation with the relay on standard error
}

SendOptions is cli.Cli {
  tls as "--tls",
  user as "--user NAME",
  from as "--from ADDRESS",
  to as "--to ADDRESS",
  history as "--history FILE"
}

data PreviewOptions {
  history: cli.File?,  // use the history in FILE, and leave it unchanged
}

PreviewOptions is cli.Cli { history as "--history FILE" }

type CaptureFiles = List<cli.File> where it.size > 0
type Team = List<Email> where it.size > 0

// A run delivers at most once: the mail of all the captures named, to all the addresses named.
claim before delivery.deliver(mail, team) {
  delivery.deliver never called
    and any cli.read<Command>(_, _, _, _, _) returned :send(files, options) {
      prepare.is_mail_of(files, mail) and is_team_of(options.to, team)
    }
}

claim never uses Mailer.send except [delivery.deliver]

// The team has each address once, whatever its case, and no others.
spec fn is_team_of(addresses: [Email], team: [Email]) -> Bool {
  (every member in team { addresses.has(member) })
    and (every address in addresses {
      any member in team { member.lower_ascii() == address.lower_ascii() }
    })
    and every j in 0..team.size {
      every i in 0..j { team[i].lower_ascii() != team[j].lower_ascii() }
    }
}

fn preview(files: [cli.File], options: PreviewOptions) {
  claim never uses files except [files.read]

  output.print_mail(prepare.for_preview(files, options.history))
}

fn without_repeats(addresses: [Email]) -> List<Email> {
  claim is_team_of(addresses, result)

  var team = List<Email>()
  for address in addresses {
    if not team.any(member => member.lower_ascii() == address.lower_ascii()) { team.push(address) }
  }

  team
}

fn read_login(options: SendOptions) -> Login? {
  user = try options.user
  if options.tls is :off {
    fail Failure.not_started("--user can't be used with --tls off")
  }

  credentials =
    login.for_user(user) else fail Failure.not_started("--user needs RELAY_PASSWORD to be set")
  credentials
}

fn open_sent_log(path: Path, captures: [cli.File]) -> SentFile {
  {
    clash.refuse_if_capture("the sent log", path, captures)
    sent_file.open(path)
  } catch e {
    fail match e {
      Failure(failure) => failure
      io.Error(reason) => Failure.not_started("can't open the sent log: {reason}")
      sent_file.NotASentLog(file) => Failure.not_started("\"{file.name}\" isn't a sent log")
    }
  }
}

// Returns how many mails it sent. Other runs with the same sent log wait until it has ended.
fn send_in_turn(
  mail: PassMail,
  team: [Email],
  take relay: Relay,
  sent_log: Path,
  files: [cli.File],
) -> Int {
  proved require pass.has_distinct_keys(mail)

  // A reader of the output could make those runs wait for ever.
  claim never uses Stdout

  var log = open_sent_log(sent_log, files)
  with Mailer = RelayMailer { relay }, SentLog = edit log {
    served = delivery.deliver(mail, team) catch e { fail Failure.incomplete(e.reason) }
    missed = team.filter(member => not served.has(member))
    if not missed.is_empty() {
      fail Failure.incomplete("not all of the mail was sent to {missed.join(", ")}")
    }
  }

  log.new_letter_count
}

// `Log` is left out of this list, since a line of it would go around the backlog and could block.
fn send(files: [cli.File], options: SendOptions)
    uses Clock, KeptLines, Log.implement, Random, Stderr, Stdout, Timer, file_details.resolve_link,
      files, network, settings, tasks {
  // It succeeds only if the whole team has all the mail.
  claim if succeeds {
    any delivery.deliver(_, team) returned served {
      every member in team { served.has(member) }
    }
  }

  // Nor does it succeed with a history, unless that has all that the run had to record.
  claim if succeeds and options.history is not none {
    any history_file.record(_, _, _) returned made { not made.is_unrecorded() }
  }

  // Only the login, a capture file, the history or the sent log can keep the mail from reaching
  // `deliver`.
  claim read_login called
  claim after read_login(_) returned _ { prepare.for_sending called }
  claim after prepare.for_sending(_, _, _) returned _ { open_sent_log called }
  claim after open_sent_log(_, _) returned _ { delivery.deliver called }

  // Any other way to print ends the program if its output is closed.
  claim never uses Stdout except [io.write_stdout]

  credentials = read_login(options)
  sent_log: Path = options.sent_log?.path() else "sent-mail.log"
  Prepared { mail, is_unrecorded } = prepare.for_sending(files, options.history, sent_log)
  prove pass.has_distinct_keys(mail)
  team = without_repeats(options.to)

  // The operator learns of safe mode here even if the relay turns out to be down.
  output.print_subjects(mail)

  relay = Relay {
    address: options.relay,
    encryption: options.tls,
    login: credentials,
    sender: options.from,
    is_verbose: options.verbose,
  }

  sent_count = send_in_turn(mail, team, relay, sent_log, files)
  output.print_progress("Sent {sent_count.with_noun("mail", "mails")}. Nothing is left to send.")
  if is_unrecorded {
    fail Failure.incomplete("this run still has to be recorded in the history")
  }
}

fn run(command: Command) {
  match command {
    :send(files, options) => send(files, options)
    :preview(files, options) => preview(files, options)
  }
}

fn report(exit_code: u8, message: Str) -> u8 {
  io.print_error("beacon-mail: {system.unquoted_line(message)}")
  exit_code
}

fn run_and_report(command: Command) -> u8 {
  run(command) catch failure {
    return match failure {
      :incomplete(message) => report(1, message)
      :not_started(message) => report(2, message)
    }
  }

  0
}

fn main() -> u8 {
  // It always reads the command line, and for a `send` the exit code is 0 only if sending
  // succeeded.
  claim cli.read<Command>(_, _, _, _, _) called
  claim if result == 0 {
    after cli.read<Command>(_, _, _, _, _) returned :send(_, _) { send returned _ }
  }

  command = cli.read<Command>("beacon-mail") catch e { return cli.report(e) }
  :send(_, options) = command else return run_and_report(command)

  // No line on standard error may hold up this run's mail, or the run that's next at the sent log.
  var errors = backlog.open() else return run_and_report(command)
  exit_code = with Stderr, KeptLines = edit errors {
    tasks.cancel_when(() => run_and_report(command), () => backlog.keep_retrying())
  }

  backlog.finish(errors, if options.verbose { last_wait_if_verbose } else { forever })
  exit_code
}
