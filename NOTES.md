# Notes

## Rules that must always hold

1. Every entry into safe mode that either station heard gets an alert, and just one, however many
   stations heard it.
2. Nobody gets a pass's digest before all of that pass's alerts. With a history, those are the
   alerts of every stay that the pass heard, as the history showed the stays at that run.
3. A frame whose checksum fails is counted, and nothing in it is believed.
4. Decoding a valid frame and encoding it again gives back the same bytes.
5. The relay's password is never printed, and never sent without encryption.
6. If the mail puts a capture's frames in another order than its station heard them, the digest
   warns of it.
7. Nothing that the sent log records is sent again, even if an older build wrote it.
8. A file that is refused as a sent log or as a history is left unchanged.
9. A history is used only if `--history` names it. A crash never spoils it, and if `send` exits with
   0, it has all that the run had to record.
10. `--verbose` only adds its lines. It changes nothing that's sent, logged or recorded, and neither
    standard output nor the exit code, even if standard error is closed or full.
11. Mail never waits for standard error, and a run whose mail is done never holds up another.
12. A refusal is reported only for those whom it was given for.

README.md gives the limits of rules 1, 2, 10 and 11.

## Other rules

### Frames and entries

- Any 22 bytes with the right marker and checksum are a frame, even if they overlap another. A mode
  with no name is valid, and is shown as "mode 9".
- Other bytes count as failed frames, one for each 22 bytes of a stretch and one for any rest. A
  frame that's damaged at both stations counts twice.
- A frame is lost if its counter is missing between two valid frames, so one that was only heard
  damaged is both failed and lost. Losses across a restart of the counter aren't counted.
- Frames with the same time are ordered by counter. Only identical frames are merged.
- Of two equal resets, the one from the later time is used. A frame is from after the reset if its
  time is strictly nearer to the time after it. The digest gives the times of the frames on either
  side, from any station. A reset isn't itself an entry, or a reason for a warning under Stations.
- An entry's time and flags are those of the first frame that any station heard in safe mode. Its
  mode before is that of the last frame heard before it, or unknown if there's none.
- A digest is known by its pass's frames, whatever their order, so a later run that adds frames
  sends a new one. Without a history, it also sends a new alert if they change an entry's time or
  mode before.
- A pass with no valid frame gets a digest too. It's known by its files' contents and the time that
  the last was written, so a fresh copy of them, or a pipe, counts as another pass.

### Sending

- One capture is enough. If any can't be read, nothing is sent.
- Addresses that differ only in case are one recipient. The sender's domain has to be a host name,
  so it can't have an underscore.
- A recipient whose alert is refused gets the other alerts, and everyone else's mail goes on. Any
  other trouble with the relay ends the run. Nothing is retried within a run.
- Each recipient who isn't sent a mail gets a line with their own refusal, or else with that of the
  mail or the connection. If nobody is sent it, and all for the same reason, they share one line,
  unless each was refused with 552. Anyone who's left once the relay has too many recipients gets
  "the relay would take no more recipients".
- If the relay never confirms a mail, or the run dies before logging it, the next run sends it again
  with the same Message-ID.
- A file is a sent log if its first line that isn't empty begins with `alert-` or `digest-`, or is a
  cut-short start of either, or if it has no such line. Zero bytes and a byte order mark are
  ignored, and lines may end in CR LF.
- If the sent log is refused or can't be opened, `send` stops after printing the subjects. If it
  then can't be written, or if output is lost, the run warns and carries on.
- A run that has waited 10 seconds for its turn says "waiting for the sent log" or "waiting for the
  history" on standard error, and goes on waiting.
- Lines that standard error has no room for are kept in order until it has. Without `--verbose`,
  `send` waits for them to be read before it exits. With `2>&1`, they come ahead of the subjects or
  the closing line.

### With `--history`

- `send` records the run's valid frames and alerts before it opens the sent log or contacts the
  relay. A run with no valid frame records nothing, and gets the mail that it would without a
  history.
- A file that can't be opened or has been damaged is refused too, and so is a pipe or a device. The
  command then prints what it would without the option. `preview` has no sent log, so it judges one
  only by what's in it.
- A missing folder, a link into one and a failed sync all count as failed writes. The run exits with
  1, after its usual closing line, only if it had something new to record. A break counts as new if
  the history is missing and can't be made, since the real one may be on a disk that's away.
- The recorded frames and the run's go on one timeline. Two neighbors are *joined* if no break lies
  between them, and they're at most 3,600 seconds apart, or at most 86,400 with the counter going
  up. A *stay* is a whole series of joined frames in safe mode.
- A stay holding a frame that a recorded alert reported keeps that alert, word for word (the
  earliest frame's, if several). Any other gets an alert for its first frame, whose mode before is
  that of the frame joined before it, or else unknown. If that frame is over 3,600 seconds earlier,
  the alert says "already entered by" and "MODE, last heard at TIME", and the sent log knows it as
  one whose mode before is unknown.
- A run's alerts, oldest first, are those of each stay that holds one of its frames or lies next to
  one, joined or not. Stays whose alerts have the same time and mode before share the oldest one's.
- The digest describes the run's own captures, and the sent log knows it by them. Its subject counts
  each stay that begins from the run's first frame to its last.
- If a frame is joined before the run's first, the digest ends with "Before this pass". That gives
  the frame's time and mode, and the flags that are set in any of the run's frames but not in it.
- If that frame is in safe mode, its mode reads "safe since" the time of its stay's first frame. The
  subject then ends "still safe since" that time if the run ends in that stay, or "recovered to" the
  last mode if it ends outside safe mode.

### With `--verbose`

- `* connecting to HOST:PORT` comes before each attempt, `* encrypted` once the connection is
  secured, and `* message: SUBJECT` in place of a mail. Each error or warning follows the lines that
  led to it.
- A command is shown just before it's sent, even if sending it then fails.
- A reply's line is shown once it ends at LF or CR LF, with control characters replaced. If either
  side ends contact partway through one, the part that came is shown, without a last CR.
- `(hidden)` stands for what `--user` hides. That's the whole of a reply's line if it doesn't begin
  with a code.
