# Reviews

Each review describes the program as it was then. Their four bugs have since been fixed, and a failed
write of the history now exits with 1. README.md gives their other gaps as limits.

## 2027-01-07, after `--verbose`

One bug was found. It loses no mail, but it can hold up the next pass's alerts.

### What was tried

All of it was run on the built program, against relays on the loopback address.

- **Standard error and output:** files, pipes, sockets and terminals that were closed, full, stopped
  or slow, both apart and joined, with and without `--verbose`.
- **Relays:** silent, cut short, answering ahead, pipelining, without EHLO, and with very long,
  malformed or control-laden replies. Both kinds of sign-in, with odd names and passwords.
- **Input:** odd addresses and file names, 2,000 recipients, each field's extremes, 20 MB of bare
  sync markers, and 2 million frames with 5,001 mails, a history and `--verbose` (3 s).
- **Files:** a sent log that was cut short, replaced during a run or a device. A history that was cut
  short or reached through a link. Twelve runs at once.
- **The history:** 250 random series of passes without resets, shuffled, split by station, repeated
  and with a failing relay. Every stay got an alert, and no alert was repeated.

### Bug

**With `2>&1` into a pipe, `--verbose` can keep a run from ending, and so block later runs.**

Input: north.cap has 600 frames ten seconds apart, nominal and safe in turn, so that the transcript
is more than a pipe holds. The relay accepts everything. Run this with both streams on one pipe that
isn't read until the program exits, or whose reader has paused, as `less` does:

    beacon-mail send north.cap --relay RELAY --tls off --from ops@example.com \
      --to ann@example.com --verbose 2>&1

Meanwhile, send another pass with a safe-mode entry and the same sent log, with or without the option.

Right answer: the first run exits with 0, at most 5 seconds after its last mail, and the second sends
its alert. The ticket and NOTES.md's rule 12 say that the option changes neither what's sent, standard
output nor the exit code, "even if standard error is closed or full". Without the option, the first
run exits with 0 in 0.2 s, and the second sends at once.

What it did: the first run sent its 301 mails, and still hadn't exited after 60 s. The second waited
for the sent log all that time, with its alert unsent. Both finished only once the pipe was read. The
closing line of standard output was then inside a command, with over 1,100 earlier lines after it:

    > RCSent 301 mails. Nothing is left to send.
    PT TO:<ann@example.com>

### For the owner to decide

These follow the rules as written, but each can cost an alert or give a wrong one. T is
2027-01-07T00:00:00Z, and frames are (time, mode) in the order sent. Every run exited with 0.

With no warning of a reset:

1. **A pass with a reset that's run out of order can lose an alert, and not just add one.** Pass A is
   (T, nominal), (T+10, safe). B is (T+5400, nominal), (5, nominal). C is (T+10800, safe), a new
   entry. With a history and in order, C gets its alert. In the order A, C, B or B, A, C, it gets
   none, and its digest says "still safe since" T+10, though B heard the recovery. Running C again
   after A, C, B doesn't help. NOTES.md's rule 10 reads as if this couldn't happen.
2. **One frame dated far ahead does the same, even in order.** Add (T+100000000, nominal) to the end
   of A, and C gets no alert.
3. **A recovery that nobody heard hides the next entry.** With a history, A and then (T+6000, safe)
   give one alert, whatever happened between them.
4. **A reset that no single capture shows can lose an alert.** North has (T, safe), and south has
   (0, boot), (10, safe). There's no alert for T. The digest only says that the counter restarted.

With a warning in the digest:

5. **A step back of an hour or less isn't a reset, so it can lose or multiply alerts.** README.md
   didn't list this. (500, safe), (0, boot), (10, safe), a reset soon after an earlier one, gives one
   alert for two entries. A clock corrected by 25 seconds just as safe mode begins, with frames ten
   seconds apart, gives three alerts for one entry. In that case the counter shows the true order.
6. **A second reset, or a clock that's set again, can lose an alert.** (T, nominal), (T+10, safe),
   (0, boot), (10, nominal), (T+40, safe) gives one alert for two entries, and "last mode nominal".
   So does (T, nominal), (0, boot), (10, safe), (4000, nominal), (0, boot), (10, safe).
7. **The same fault on a later pass gets no alert.** If two passes each have a reset and then
   (0, boot), (10, safe), only the first alerts, whatever the flags. A spacecraft that always takes the
   same time from a reset to safe mode would do this every time.

## 2027-01-07, a second look

Three more bugs were found. The first two keep an alert from going out, and the third misreports a
refusal. The code hasn't changed since the review above, so its bug is still open too. T and the
frames are written as they are there.

### What was tried

All of it was run on the built program, against relays on the loopback address.

- **TLS:** a private authority, TLS 1.2, certificates that were expired, untrusted or for another
  host, STARTTLS that was missing, refused or followed by plain text, and a silent handshake. No
  login or mail was sent in any of the bad cases.
- **Refusals:** different codes for different recipients, with and without pipelining, and a relay
  that limits the number of recipients.
- **Paths:** links that dangle, loop or chain, missing folders, pipes as captures, and extreme file
  times. Sent logs with CR LF, byte order marks, zero bytes and UTF-16.
- **The process:** signals, limits on file size and open files, long waits for the sent log, and 25
  kills of runs with a large history, which stayed readable.
- **Size:** a year's history (3.5 million frames) with a million lines of sent log (1 s for the next
  pass), a 17 MB digest, 20,000 captures, and 1,501 mails over TLS (9 s).
- **A separate model:** 3,335 runs in 400 random series, with damaged frames, resets, shuffled passes
  and odd file names. The alerts, ranges and counts all agreed with it, and each mail that the relay
  got decoded to what `preview` had shown.

### Bugs

**1. With `--verbose`, a run that waits over 10 seconds for the sent log then waits for standard
error, with its alert unsent.**

Input: start one `send` whose relay takes 15 seconds to confirm its digest. As that wait begins, start
a second with `--verbose`, the same sent log and the capture (T+10800, nominal), (T+10810, safe). Its
standard error has no room. That was seen with a terminal whose output was paused after the subjects,
and with a pipe that the first run's transcript had filled.

Right answer: the second run sends its alert as soon as the first ends. NOTES.md says of `--verbose`
that "the mail never waits for standard error", and README.md that "if its reader pauses, the mail
goes on". It does so if the relay takes 6 seconds.

What it did: with the pipe, it had sent nothing 60 s after the first run ended, though the log was
free and a third run used it. Once the pipe was read, it wrote "waiting for the lock on
sent-mail.log: …" and sent its mail. Unlike the bug above, this needs no `2>&1`.

**2. If the history is a link into a missing folder, nothing is sent.**

Input: north.cap has (T, nominal), (T+10, safe). There's no folder gone/, as when a disk isn't mounted.

    ln -s gone/past past
    beacon-mail send north.cap --history past --relay RELAY --tls off \
      --from ops@example.com --to ann@example.com

Right answer: it warns, sends the alert and the digest, and exits with 0. NOTES.md says that a missing
file is an empty history, and "if only writing fails, as when the file's folder is missing, `send`
warns and carries on". It does that with `--history gone/past`, and when the folder is the link.
`preview --history past` takes it as an empty history too, and exits with 0.

What it did: it sent nothing, and exited with 2. It said `can't open the history or the sent log:
"past": access is denied`, though no permission was lacking.

**3. When all of a mail's recipients are refused, one's refusal is reported for them all.**

Input: send that capture to Ann, Bo and Cy. The relay accepts Ann, answers `550 no such user` for Bo,
and `450 try later` for Cy. The run reports each rightly, and exits with 1. Run it again, as README.md
says to, so that only Bo and Cy are left.

Right answer: 550 for Bo and 450 for Cy, as before, since that's what the relay said.

What it did: it reported a bad address as a passing fault, which running again will never mend.

    … wasn't sent to bo@example.com, cy@example.com: the relay said 450 try later

### For the owner to decide

These follow the rules as written, and the review above doesn't list them. Every run exited with 0.

1. **One failed write of the history can lose the next alert.** Pass A is (T, nominal), (T+10, safe).
   B is (T+5400, nominal), and its run can't write the history. C is (T+10800, safe). The team is told
   "recovered to nominal" for B, and then "still safe since" T+10 for C, with no alert. The only sign
   is a warning on B's standard error. Running B again does send the alert. Rule 10 reads as if this
   couldn't happen, "whichever of them failed".
2. **A capture left over from the last pass can lose an alert.** In one pass, both stations hear
   (T, nominal), (T+10, safe), and only north hears (T+20, nominal). In the next, north's file is
   replaced by (T+5400, safe), and south's is left as it was. Without a history, there's no alert,
   and the digest is dated T. North's file alone gets one.
3. **A pass can get no mail at all.** If two passes hear only (0, boot), (10, safe), with the same
   counters and readings, the second gets neither alert nor digest. README.md says that its digest
   reports the entry. Nor does a second silent pass get a digest, if the stations left their empty
   files untouched.
4. **A station that heard only noise isn't reported if its file comes late.** Run north's file, and
   then both, where south's has 100 failed frames and no valid one. No new digest is sent, so the
   team never sees that count.
