# Notes

## Rules that must always hold

1. We get an alert for every entry into safe mode that either station heard.
2. One entry gives one alert, however many stations heard it.
3. Nobody gets a pass's digest before all of that pass's alerts.
4. A frame whose checksum fails is counted, and nothing in it is believed.
5. Decoding a valid frame and encoding it again gives back the same bytes.
6. The relay's password is never printed, and never sent without encryption.
7. If the mail puts a capture's frames in another order than its station heard them, the digest
   warns of it.
8. Nothing that the sent log records is sent again, even if an older build wrote it.
9. A file that is refused as a sent log or as a history is left unchanged.
10. With a history, whoever gets a digest has been sent the alert of every stay that its pass heard,
    as the history showed the stays at that run. It can show two stays as one, and so cost an alert,
    if the recovery or reset between them isn't recorded in its place.
11. Without `--history`, no run's mail depends on a history, and none is read or written.
12. `--verbose` changes nothing that's sent, logged or recorded, and neither standard output nor the
    exit code, even if standard error is closed or full. Without it, none of its lines are shown.
13. If `send` exits with 0, the history that it was given has all that the run had to record.
14. A run whose mail is done never holds up another, and waiting for a turn at the sent log or the
    history never makes mail wait for standard error.
15. A refusal is reported only for those whom it was given for.

README.md gives the limits of the first two, and the ways in which the history can show two stays as
one. It also gives the limits of what's said about standard error and output in rules 12 and 14.

## Other rules

- An entry's time and flags are those of the first frame that any station heard in safe mode. Its
  mode before is that of the last frame heard before it.
- Without a history, a pass that begins in safe mode gets an alert, which says that the mode before
  is unknown. So a spacecraft that stays in safe mode causes one such alert for each pass.
- A run should be given all of a pass's captures, and only that pass's. One capture is accepted. If a
  later run adds frames, it sends a new digest. Without a history, it also sends a new alert if they
  change an entry's time or the mode before it.
- Frames are ordered by spacecraft time, and then by counter. Only identical frames are merged.
- If a pass has several clock resets, only the largest is used, and on a tie the one from the later
  time. Frames whose time is strictly nearer to the time after it come after all the others, so one
  that's exactly halfway comes before. The alerts and the whole digest follow this order.
- A reset isn't itself an entry, so staying in safe mode through one causes no alert.
- The digest gives a reset as the times of the last frame before it and the first after it, from any
  station. A capture that agrees with the reset gets no warning under Stations.
- A digest is known by its pass's frames, whatever their order. So if the log has a pass from a build
  that knew nothing of resets, running it again sends no second digest. It does send an alert for
  each entry whose time and mode before aren't in the log.
- The frame layout in README.md is the team's format.
- A mode number with no name is valid, and is shown as "mode 9".
- Bytes that aren't part of a valid frame count as failed frames, one for each 22 bytes of a stretch
  and one for any rest. A frame that's damaged at both stations counts twice.
- Any 22 bytes with the right marker and checksum are a frame, even if they overlap another. So a
  frame that lost its last byte is valid if the next frame happens to begin with that byte.
- A frame is lost if its counter is missing between two valid frames, so a frame that was only heard
  damaged is both failed and lost. Losses before the first frame, after the last or across a restart
  of the counter aren't counted.
- A pass with no valid frame gets one digest too. It's known by its files' contents and the time that
  the last was written, so a fresh copy of them, or a pipe, counts as another pass.
- If any capture can't be read, nothing is sent.
- A recipient whose alert is refused gets the other alerts but not the digest, and everyone else's
  mail goes on. Any other trouble with the relay ends the run. Nothing is retried within a run.
- Each recipient who isn't sent a mail gets a line with their own refusal, or else with that of the
  mail or the connection. If nobody is sent it, and all for the same reason, they share one line.
  Anyone who's left once the relay has too many recipients gets "the relay would take no more
  recipients".
- If the relay never confirms a mail, or the run dies before logging it, the next run sends it again
  with the same Message-ID.
- With `--user`, a refusal is reported by its code alone, since the relay's text may repeat the
  password.
- `send` prints each mail's subject before it contacts the relay. If its output is lost, it
  warns and carries on. It waits for a reader that has only paused.
- The sender's domain has to be a host name, so it can't have an underscore.
- Addresses that differ only in case are one recipient.
- A file is a sent log if, ignoring zero bytes, it has no line that isn't empty, or the first such
  line begins with `alert-` or `digest-`, or is a cut-short start of either. Lines may end in CR LF,
  and a byte order mark is skipped. For any other file, the default log included, `send` prints the
  subjects, sends nothing and exits with 2. So it does for one of the run's own captures, even if
  that's empty.
- Runs that share a sent log take turns. If the log can't be opened, nothing is sent. If it then
  can't be written, the run warns and carries on.
- A run that has waited 10 seconds for its turn says "waiting for the sent log" or "waiting for the
  history" on standard error, and goes on waiting.
- The mail never waits for standard error. Lines that it has no room for are kept in order until it
  has. Without `--verbose`, `send` waits for them to be read before it exits.
- If standard output and standard error are one stream, the kept lines are written ahead of the
  subjects or the closing line, and the run waits for its reader to take them all.

### With `--history`

- `send` records the run's valid frames and alerts before it opens the sent log or contacts the
  relay. `preview` shows the same mail, and never writes. Runs that share a history take turns at
  it, and a crash never spoils it.
- A missing or empty file is an empty history. If the file can't be opened, isn't a history, or is
  the run's sent log or capture, the command prints what it would without the option, sends nothing
  and exits with 2. A history that's been damaged isn't one, and nor is a pipe or a device. `preview`
  has no sent log, so it judges one only by what's in it.
- If only writing fails, as when the file's folder is missing or it's a link into one, `send` warns
  and sends all its mail. If it had something new to record, the warning says to run it again, and
  the run exits with 1 after its usual closing line. A write that couldn't be synced has failed.
- A run with no valid frame records nothing. One with a clock reset, or any frame dated before 2000,
  records only a *break* after the history's latest frame, if any. Both get the mail that they would
  without a history. The break goes there even if the run is late or repeated, or that frame is
  dated far ahead.
- A run with only a break to record exits with 1 too if the history is missing and can't be made,
  since the real one may be on a disk that's away.
- The recorded frames and the run's go on one timeline. Two neighbors are *joined* if no break lies
  between them, and they're at most 3,600 seconds apart, or at most 86,400 with the counter going
  up. A *stay* is a whole series of joined frames in safe mode.
- A stay holding a frame that a recorded alert reported keeps that alert, word for word (the earliest
  frame's, if several). Any other gets an alert for its first frame, whose mode before is that of the
  frame joined before it, or else unknown. If that frame is over 3,600 seconds earlier, the alert
  says "already entered by" and "MODE, last heard at TIME", and the sent log knows it as one whose
  mode before is unknown.
- A run's alerts, oldest first, are those of each stay that holds one of its frames or lies next to
  one, joined or not. Stays whose alerts have the same time and mode before share the oldest one's,
  and the digest's subject counts each of them.
- The digest describes the run's own captures, and the sent log knows it by them. Its subject counts
  the stays that begin from the run's first frame to its last.
- If a frame is joined before the run's first, the digest ends with "Before this pass". That gives
  the frame's time and mode, and the flags that are set in any of the run's frames but not in it.
- If that frame is in safe mode, its mode reads "safe since" the time of its stay's first frame. The
  subject then ends "still safe since" that time if the run ends in that stay, or "recovered to" the
  last mode if it ends outside safe mode.

### With `--verbose`

- `send` shows each line on standard error as it happens, and each error or warning follows the lines
  that led to it. A run that doesn't try to connect shows none.
- `* connecting to HOST:PORT` comes before each attempt, `* encrypted` once the connection is
  secured, and `* message: SUBJECT` in place of a mail's headers, text and final dot.
- A command is shown after `> ` just before it's sent, even if sending it then fails.
- Each line of a reply is shown after `< ` once it's whole, with control characters replaced as in a
  refusal. It ends at LF or CR LF. If either side ends contact partway through one, the part that
  came is shown, without a last CR.
- With `--user`, `(hidden)` stands for the name and password, for all of a reply's line after its
  code, and for the whole of a line that doesn't begin with a code. A relay may repeat the password
  in any reply.
- Once the run is over, the lines that are still kept for standard error, including errors and
  warnings, are dropped if it takes nothing for 5 seconds.
