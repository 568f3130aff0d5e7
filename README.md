# beacon-mail

beacon-mail tells a satellite team what happened in a pass. It reads the beacon frames that the
ground stations captured, and mails the team an alert for each entry into safe mode, however many
stations heard it. Then it mails one digest, with each reading's range, the frames lost and the mode
history.

## Trying it

Build the program, and preview the mail for a sample pass. This sends nothing.

    stet release -o out/beacon-mail
    out/beacon-mail preview examples/north.cap examples/south.cap

The preview prints an alert and a digest:

    Subject: SAFE MODE entered at 2027-01-07T00:19:40Z

    The spacecraft went into safe mode.

    Spacecraft time: 2027-01-07T00:19:40Z (the first frame heard in safe mode)
    Mode before:     payload
    Flags set:       low battery, payload fault (0x81)

    Subject: Pass digest 2027-01-07T00:16:40Z: 1 safe-mode entry, last mode safe

    Pass from 2027-01-07T00:16:40Z to 2027-01-07T00:21:30Z, spacecraft time

    Readings
      Battery      6.420 to 8.100 V
      Temperature  -3.5 to 22.6 C

    Frames
      Received         27
      Lost             3 (no station received them intact)
      Failed checksum  2 (counted at each station, and not used)

    Stations
      examples/north.cap  20 valid, 1 failed checksum
      examples/south.cap  18 valid, 1 failed checksum

    Mode history
      2027-01-07T00:16:40Z to 2027-01-07T00:17:30Z  nominal
      2027-01-07T00:17:40Z to 2027-01-07T00:19:30Z  payload
      2027-01-07T00:19:40Z to 2027-01-07T00:21:30Z  safe

## After every pass

Keep the folder out/ together, and put the relay's password in the environment variable
`RELAY_PASSWORD`. Then run this with all of the pass's captures, and your own relay and addresses:

    out/beacon-mail send north.cap south.cap --history spacecraft.history \
      --relay smtp.example.com:587 --user ops --from ops@example.com \
      --to ann@example.com --to bo@example.com

It prints each mail's subject, sends the mail, and says how many it sent. The exit code says what to
do next:

- **0** means that everyone has been sent everything, and that any history has the run.
- **1** means that some mail is still to send, or the run is still to be recorded, so run it again.
- **2** means that a bad option or file stopped it before it sent anything.

Give every run the same sent log and history. Runs that share either take turns at it. A file that
isn't a sent log or a history, or that the run already uses for something else, is refused and left
unchanged. The options are these:

- `--sent-log` names the record of what's been sent, so that a second run sends only what's missing.
  By default it's sent-mail.log in the current folder.
- `--history` names a file that remembers the spacecraft between passes, so that each stay in safe
  mode gets one alert. Passes may come in any order, and the digest says what was last heard before
  its pass. A missing or empty file is an empty history. If it can't be written, `send` warns and
  still sends its mail. `preview` takes this option too, and shows the same mail without writing.
- `--user` can be left out if the relay needs no login. With it, the relay's replies are shown only
  by their codes, since any of them may repeat the password.
- `--tls` is `starttls` (the default), `implicit` (for port 465) or `off` (which allows no login).
  To trust your own certificate authority, set `SSL_CERT_FILE`.
- `--verbose` shows each command (`>`) and reply (`<`) on standard error as it happens, with one
  line in place of the mail. It hides the name and password that are sent.

NOTES.md has the exact rules.

## Capture files

A capture file holds 22-byte frames back to back, in the team's format. Numbers are big-endian.

| Offset | Size | Field |
|-|-|-|
| 0 | 4 | Sync marker, `1A CF FC 1D` |
| 4 | 4 | Frame counter, which goes up by one for each frame sent |
| 8 | 4 | Spacecraft time, in seconds since 1970 UTC |
| 12 | 1 | Mode: 0 boot, 1 nominal, 2 payload, 3 detumble, 4 safe |
| 13 | 1 | Flags, from bit 0: low battery, too hot, too cold, watchdog reset, attitude lost, memory error, radio fault, payload fault |
| 14 | 2 | Battery, in millivolts |
| 16 | 2 | Temperature, signed, in tenths of a degree Celsius |
| 18 | 4 | CRC-32 (as in zlib) of the 18 bytes before it |

## Limits

**The frames can't always show the order in which they were sent.** They're put in order of time,
unless a capture steps back by more than 3,600 seconds from one valid frame to the next. That's
taken as a *reset* of the clock, which the digest reports, and the frames from after it come last.
An alert can be missing, extra or wrong in these cases:

- The clock steps back by an hour or less, as when it's corrected or is reset twice within an hour.
- A pass has a second reset, since only the largest is used.
- The clock is set again in the pass that reset it. The frames from then on are put before the
  reset, so the last mode can be wrong too.
- No single capture shows the reset, as when each station heard only one side of it.

In the first three, the digest warns of each capture that's left out of order. In the last, there's
no warning of a reset.

**Mail that looks like earlier mail isn't sent.**

- An entry that repeats an earlier one's time and mode before, as can happen after a reset, gets no
  alert, whatever its flags. Only its digest reports it.
- A pass with just the same frames as an earlier one gets neither alert nor digest. Nor does a
  second silent pass get a digest, if the stations left their files untouched.
- A late file that holds only noise causes no new digest, so the team never sees its count of failed
  frames.

**Without a history, a run knows only its own captures.**

- A spacecraft that stays in safe mode causes an alert on every pass, and running each station's
  file separately can give two alerts for one entry.
- A capture left over from the last pass can lose an alert, since a run's files are taken as one
  pass. If the old file ends in safe mode and the new one begins in it, that's one entry, even if
  the other station had heard a recovery. The digest is dated from the old pass.

**A history knows only what was recorded in it.**

- A recovery and a new entry that no recorded frame shows look like one stay, so there's no new
  alert. Only the digest's new flags may hint at it.
- So do those around a run that couldn't be recorded. Run it again once the disk is mended, which
  sends the missing alert unless its pass had a reset.
- A reset clock still alerts on each pass. A run with a reset, or with any frame dated before 2000,
  gets the mail that it would without a history. It records only a *break* after the history's
  latest frame, which no stay crosses.
- If such a run is late or repeated, its break is in the wrong place. That ends the current stay,
  which can add an alert, and a new entry after the reset can be taken for part of the stay before
  it.
- Once a frame dated far ahead is recorded, every break goes after it, until the history is started
  afresh. So no reset ends a stay, and a new entry after one can get no alert.
- The file grows by about 16 bytes a frame. It's replaced whole, so `send` has to be able to write
  in its folder.

**A reader who pauses can hold up a run.**

- A paused standard output holds up that run's own mail, since the subjects are printed first. With
  `2>&1`, a run that has sent its mail also waits for its reader before it ends.
- A full or paused standard error holds up mail only if the system won't let `send` open it a second
  time, to write without waiting.
- With `--verbose`, the lines that are unread when the run is over, including errors and warnings,
  are dropped if nothing is read for 5 seconds.

## What's proved, and what's only tested

The proofs hold for every input. Those about sending stop at the SMTP conversation, which is only
tested, against simulated relays and one with real TLS.

- **A frame survives decoding.** It's proved that decoding a valid frame and encoding it again gives
  the same bytes. Which field is where, and the names of the modes and flags, are only tested.
- **A damaged frame is counted, and never used.** It's proved that reading a capture gives just the
  frames with the right marker and checksum, in order, and counts the rest as NOTES.md says.
- **Each entry gets one alert.** Without a history, it's proved that the mail has exactly one alert
  for each entry, and no others, once all the stations' frames are in the order that "Limits" gives.
  Finding the reset is proved too. The alerts' wording and order are only tested.
- **With a history, each stay gets one alert.** It's proved that every recorded stay is found, that
  no recorded frame or break is forgotten, and that a run has the alert of each stay that it hears,
  unless it has a reset or a frame from before 2000. It's only tested that recoveries, alerts and
  breaks are recorded, and that a run has no extra alerts.
- **The digest describes the whole pass.** The functions that work out the ranges, the frames lost
  and the mode history are proved right, and the check of a capture's order is proved to miss
  nothing. That their answers reach the right lines is only tested, as is a digest made with a
  history.
- **Alerts come first.** It's proved that nobody is sent the digest until the relay has accepted
  every alert for them, or the sent log says that it did before.
- **No mail is left out.** It's proved that `send` uses every capture and address named. Given a
  valid command line, only trouble with the login, a capture, the history or the sent log stops it
  from trying to send. Unless the relay can't be used or the run is interrupted, the relay is then
  offered each alert for everyone who lacks it, and the digest for everyone who has the alerts.
- **No mail is repeated.** It's proved that a run hands over each mail at most once, and never for
  someone who the log says has it. The log is told just what the relay accepted, and it can tell any
  two entries or recipients apart. Reading and writing its file, and telling one pass's digest from
  another's, are only tested.
- **Exit code 0 means that the job is done.** After a valid command line, it's proved that `send`
  exits with 0 only if everyone's mail was accepted or already logged, and any history was updated
  or needed nothing. That the right bytes reach the history's file is only tested.
- **The password stays secret.** The compiler keeps its text inside src/login.stet, though the
  encoded sign-in then passes through src/relay.stet. Each sign-in checks at run time that the
  connection is encrypted. With a login, it's proved that a refusal's words don't depend on the
  reply's text. That `--verbose` shows neither the password nor that text is only tested.
- **`preview` writes no file.** The compiler checks that. What it prints is only tested.

The command line is only tested too. So are what `--verbose` shows, who is named in a refusal, which
files are refused, two runs at once, stuck output, crashes and failing disks. The tests also compare
the mail for generated passes with two plain models.

To check it all, run `stet prove --thorough` and then `stet test --thorough --scripts`. The scripts
in test/ need Python 3 and openssl.
