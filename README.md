# beacon-mail

Decodes the beacon frames of a satellite pass from the ground stations' capture files. It mails the
team an alert for each entry into safe mode, and then one digest with each reading's range, the
frames lost and the mode history.

## Running it

Build it with `stet release -o out/beacon-mail`, and keep the folder out/ together. This prints the
mail for a sample pass, and sends nothing:

    out/beacon-mail preview examples/north.cap examples/south.cap

To send it, put the relay's password in the environment variable `RELAY_PASSWORD`, and run:

    out/beacon-mail send examples/north.cap examples/south.cap \
      --relay smtp.example.com:587 --user ops --from ops@example.com \
      --to ann@example.com --to bo@example.com

- `--user` can be left out if the relay needs no login.
- `--tls` is `starttls` (the default), `implicit` (for port 465) or `off` (which allows no login).
  To trust your own certificate authority, set `SSL_CERT_FILE`.
- `--sent-log` names the record of what's been sent, which is sent-mail.log in the current folder by
  default. With the same log, a second run sends only what's missing. A file that doesn't begin as
  a sent log does is refused, and left unchanged.
- `--history` names a file in which to remember the spacecraft between passes (see below).
- `--verbose` shows the conversation with the relay (see below).

`send` exits with 0 if everyone has been sent everything and any history has the run. It exits with 1
if some mail is still to send or the run is still to be recorded (so run it again), and with 2 if a
bad option or file stopped it before it sent anything.

Runs that share a sent log or a history take turns, and one that has waited 10 seconds says what for.
A full or paused standard error holds up no mail, unless the system won't let `send` open it a second
time to write without waiting. A paused standard output does hold up that run's own mail, since the
subjects are printed first. A run gives up its turn before it prints its closing line.

## Seeing the conversation

To see how far a run gets, give `send` the option `--verbose`. It shows each command (`>`) and each
line of a reply (`<`) on standard error as it happens, with one line in place of the mail:

    * connecting to smtp.example.com:465
    * encrypted
    < 220 ready
    > EHLO example.com
    ...
    > DATA
    < 354 go ahead
    * message: SAFE MODE entered at 2027-01-07T00:00:10Z
    < 250 queued
    > QUIT

**With `--user`, replies show only their codes,** as in `< 535 (hidden)`, since a relay may repeat
the password in any of them. The name and password that are sent are hidden too.

The option changes nothing else about a run, even if standard error is closed or full. If its reader
pauses, the mail goes on and the lines are kept for it. Once the run is over, any that are left,
including errors and warnings, are dropped if it reads nothing for 5 seconds. But with `2>&1`, a run
that has sent all its mail waits for the reader, and its closing line follows the whole conversation.

## Remembering earlier passes

By itself, each run knows only its own captures. So a spacecraft that stays in safe mode causes an
alert on every pass, and running each station's file separately can give two alerts for one entry.
To get one alert for each *stay* in safe mode, give every run the same `--history FILE` and the same
sent log.

`send` records the run's valid frames and alerts there, even if the relay is down. `preview` takes
the option too, and shows the same mail without writing anything. Passes and files may come in any
order. Frames in safe mode are one stay if each is within an hour of the one before, or within a day
with the counter going up. If the history has a frame that close before the pass, the digest ends:

    Before this pass
      Last heard  2027-01-07T00:00:10Z, safe since 2027-01-07T00:00:10Z
      New flags   too cold (0x04)

A missing or empty file is an empty history. One that can't be opened, isn't a history, or is the
run's sent log or capture is refused and left unchanged. The command then prints what it would
without the option, sends nothing and exits with 2.

If only writing fails, as with a full or unmounted disk, `send` warns and still sends all its mail.
If it had something new to record, it then exits with 1. **Run it again once the disk is mended,**
since a later alert may be lost until then. The file grows by about 16 bytes a frame. It's replaced
whole, so `send` has to be able to write in its folder. NOTES.md has the exact rules.

The history has five limits:

- **A recovery and a new entry that no recorded frame shows look like one stay,** so there's no new
  alert. Only the digest's new flags may hint at it.
- **So do those around a run that couldn't be recorded,** until that run is repeated. That then sends
  the missing alert, unless its pass had a reset (see below).
- **A reset clock still alerts on each pass.** A run with a clock reset, or with any frame dated
  before 2000, gets the mail that it would without a history. It records only a break after the
  latest frame, which no stay crosses.
- **A pass with a reset that's run late or again can add an alert, or lose one.** Its break goes
  after the history's latest frame, and not where the reset happened. So it ends the current stay,
  and a new entry after the reset can be taken for part of the stay before it.
- **A frame dated far ahead stops later breaks from ending a stay.** Once it's recorded, every break
  goes after it, until the history is started afresh. So a new entry after a reset can be taken for
  part of the stay before it.

## Capture files

A capture file holds 22-byte frames back to back. Numbers are big-endian.

| Offset | Size | Field |
|-|-|-|
| 0 | 4 | Sync marker, `1A CF FC 1D` |
| 4 | 4 | Frame counter, which goes up by one for each frame sent |
| 8 | 4 | Spacecraft time, in seconds since 1970 UTC |
| 12 | 1 | Mode: 0 boot, 1 nominal, 2 payload, 3 detumble, 4 safe |
| 13 | 1 | Flags, from bit 0: low battery, too hot, too cold, watchdog reset, attitude lost, memory error, radio fault, payload fault |
| 14 | 2 | Battery, in millivolts |
| 16 | 2 | Temperature, signed, in tenths of a degree Celsius |
| 18 | 4 | CRC-32 (as in zlib) of the 18 bytes before it |

## Clock resets

A watchdog reset can zero the spacecraft's clock. A step back of more than 3,600 seconds from one
valid frame to the next in a capture is taken as a reset. Every station's frames that are nearer to
the time after that step then come last, and the digest says that the clock was reset.

The frames can't settle every order, so **an alert can still be missing, extra or wrong** after:

- **A step back of 3,600 seconds or less,** as when the clock is corrected, or reset twice within an
  hour. The frames stay in order of time. The digest warns under Stations of each capture that this
  leaves out of order.
- **A second reset in one pass.** Only the largest is used. The digest warns under Stations of each
  capture that this leaves out of order.
- **A clock that is set again in the same pass.** The frames from then on are put before the reset,
  so the last mode can be wrong too. The digest warns under Stations of each capture that this
  leaves out of order.
- **A reset that no single capture shows,** as when one station heard only what came before it and
  the other only what came after. The frames stay in order of time, and there's no warning of a
  reset.
- **A later reset that repeats an entry's time and mode before.** The sent log takes it for the
  earlier entry, whatever its flags, so there's no alert. Only its pass's digest reports it, and
  that too can be missing (see below).

## Other limits

- **A capture left over from the last pass can lose an alert.** All of a run's files are taken as one
  pass. Without a history, if the old file ends in safe mode and the new one begins in it, that's one
  entry, even if the other station had heard a recovery. The digest is then dated from the old pass.
- **A pass can get no mail at all.** A digest is known by its pass's frames. So a pass with just the
  same frames as an earlier one, as can happen after a reset, gets neither alert nor digest. Nor does
  a second silent pass get a digest, if the stations left their files untouched.
- **A station that heard only noise isn't reported if its file comes late.** Running the pass again
  with that file adds no valid frame, so there's no new digest, and the team never sees its count of
  failed frames.

## What's proved, and what's tested

Proved for every input, with where each proof stops:

- **Frames.** Bytes are a valid frame exactly when they have the right size, marker and checksum.
  Decoding one and encoding it again gives the same bytes, and every encoded frame decodes to itself.
  Which field is where, and the names of the modes and flags, are only tested.
- **Captures.** Reading a file gives every valid frame in it, in order, and no others. The count of
  damaged frames is exactly the one that NOTES.md describes.
- **The command.** `send` makes its mail from every capture named, and its team is each address
  named, once. After a valid command line, it exits with 0 only if the relay has accepted all the
  mail for all of them, or the sent log says that it did before. Only trouble with the login, a
  capture, the history or the sent log can end it before it tries to deliver the mail, and output
  that's lost can't. That good ones are accepted is only tested, and so is what `preview` prints.
- **Recording.** With a history, `send` exits with 0 only if the run has no valid frame, the file's
  update succeeded, or the run would change nothing in what was read from it. That the right bytes
  are read and written is only tested.
- **Resets.** A reset is found exactly when a capture steps back by more than 3,600 seconds. It's
  the largest such step, and on a tie the one from the later time.
- **Alerts.** The merged timeline has each frame that any station heard, once, and no others. Those
  that are nearer to the time after a reset come last, and otherwise they're in order of time and
  then counter. Without a history, a pass's mail has exactly one alert for each entry into safe mode
  in that timeline, and no others. Those are the real entries only if that's the order in which the
  frames were sent (see "Clock resets"). An alert's wording, and the alerts' order, are only tested.
- **The digest.** Without a history, it's made from all the captures, that timeline and the number of
  alerts. The functions that work out a reading's range, the frames lost and the mode history are
  right. The one that checks a capture's order notices whenever the timeline has two of its frames
  the other way round. That their answers reach the right lines and warnings of the digest is only
  tested.
- **The history.** Every stay in the recorded frames is found, whole, and no others. No run removes a
  recorded frame or break. A run with a reset, a frame dated before 2000 or no valid frame gets the
  mail that it would without a history. Any other run has an alert for each stay that it hears. That
  alert has the *key* (the sent log's name for a mail) of the stay's earliest recorded alert, or else
  of a new one for its first frame. No two of a run's mails share a key.

  It's only tested that a recovery is recorded, so that the next entry gets its own alert. So are the
  recording of alerts and breaks, that a run has no extra alerts, the digest made with a history, and
  everything about the file.
- **Order.** The digest isn't sent to anyone until the relay has accepted every alert for them, or
  the sent log says that it did before.
- **Nothing is left out.** Unless the relay can't be used or the run is interrupted, it's offered
  each alert for everyone who lacks it, and then the digest for everyone who has all the alerts.
- **Nothing is repeated.** A run hands each mail to the relay at most once, and never for someone who
  the log says has it. What the relay accepts is passed to the log before the next mail goes, and
  nothing else is.
- **The log tells mails apart.** Different entries have different keys, no alert has the digest's
  key, and a line of the log stands for one key and one recipient. Writing the log's file and looking
  lines up in it are only tested, and so is the key that tells one pass's digest from another's.
- **The password.** With a login, the words that describe a refusal don't depend on the text of the
  relay's reply. The function that words a reply's line for `--verbose` then uses only its first four
  bytes. That `--verbose` shows no more of a reply than that, and hides the name and password that
  are sent, is only tested, at each stage of the conversation.
- **`--verbose`.** The conversation isn't shown unless the code that sends is told to show it. That
  only the option tells it to, the lines and their order, and that it changes nothing else are only
  tested.

The proofs about sending stop at the SMTP conversation. It's only tested that the conversation
carries the right mail, tells whom the relay accepted it for, reports each refusal for the right
recipients, and doesn't take one refused mail or recipient for a relay that can't be used. Those
tests use simulated relays, and one on the loopback address with real TLS.

Checked at run time: each sign-in first checks that the connection is encrypted.

The compiler keeps the password's text inside src/login.stet, which only hands it to the SMTP
sign-in. The encoded command then passes through src/relay.stet on its way to the connection.

The compiler also checks that `preview` writes no file, that the function which holds the sent log
prints nothing to standard output, and that the library's notice of a wait can't reach standard error
from `send`. That a stuck standard error holds up nothing is only tested.

Also only tested: the command line's parsing, refusing a file that isn't a sent log or a history, two
runs at once, and runs that meet a crash, a power cut, a full disk or a failing relay. The mail for
generated passes is compared with a plain model in src/pass_model.tests, and for series of runs with
one in src/history_model.tests. The scripts in test/ need Python 3 and openssl.
