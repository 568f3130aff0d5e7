# Reviews

## 2027-01-07, after `--verbose`

One bug was found. It loses no mail, but it can hold up the next pass's alerts.

### What was tried

All of it was run on the built program, against relays on the loopback address.

- **Standard error and output:** files, pipes, sockets and terminals that were closed, full, stopped
  or slow, both apart and joined, with and without `--verbose`.
- **Relays:** silent, cut short, answering ahead, pipelining, without EHLO, and with very long,
  malformed or control-laden replies. Both kinds of sign-in, with odd names and passwords.
- **Input:** odd addresses and file names, 2,000 recipients, each field's extremes, 20 MB of bare
  sync markers, and 2 million frames with 5,001 mails, a history and `--verbose` (3 s).
- **Files:** a sent log that was cut short, replaced during a run or a device. A history that was cut
  short or reached through a link. Twelve runs at once.
- **The history:** 250 random series of passes without resets, shuffled, split by station, repeated
  and with a failing relay. Every stay got an alert, and no alert was repeated.

### Bug

**With `2>&1` into a pipe, `--verbose` can keep a run from ending, and so block later runs.**

Input: north.cap has 600 frames ten seconds apart, nominal and safe in turn, so that the transcript
is more than a pipe holds. The relay accepts everything. Run this with both streams on one pipe that
isn't read until the program exits, or whose reader has paused, as `less` does:

    beacon-mail send north.cap --relay RELAY --tls off --from ops@example.com \
      --to ann@example.com --verbose 2>&1

Meanwhile, send another pass with a safe-mode entry and the same sent log, with or without the option.

Right answer: the first run exits with 0, at most 5 seconds after its last mail, and the second sends
its alert. The ticket and NOTES.md's rule 12 say that the option changes neither what's sent, standard
output nor the exit code, "even if standard error is closed or full". Without the option, the first
run exits with 0 in 0.2 s, and the second sends at once.

What it did: the first run sent its 301 mails, and still hadn't exited after 60 s. The second waited
for the sent log all that time, with its alert unsent. Both finished only once the pipe was read. The
closing line of standard output was then inside a command, with over 1,100 earlier lines after it:

    > RCSent 301 mails. Nothing is left to send.
    PT TO:<ann@example.com>

### For the owner to decide

These follow the rules as written, but each can cost an alert or give a wrong one. T is
2027-01-07T00:00:00Z, and frames are (time, mode) in the order sent. Every run exited with 0.

With no warning of a reset:

1. **A pass with a reset that's run out of order can lose an alert, and not just add one.** Pass A is
   (T, nominal), (T+10, safe). B is (T+5400, nominal), (5, nominal). C is (T+10800, safe), a new
   entry. With a history and in order, C gets its alert. In the order A, C, B or B, A, C, it gets
   none, and its digest says "still safe since" T+10, though B heard the recovery. Running C again
   after A, C, B doesn't help. NOTES.md's rule 10 reads as if this couldn't happen.
2. **One frame dated far ahead does the same, even in order.** Add (T+100000000, nominal) to the end
   of A, and C gets no alert.
3. **A recovery that nobody heard hides the next entry.** With a history, A and then (T+6000, safe)
   give one alert, whatever happened between them.
4. **A reset that no single capture shows can lose an alert.** North has (T, safe), and south has
   (0, boot), (10, safe). There's no alert for T. The digest only says that the counter restarted.

With a warning in the digest:

5. **A step back of an hour or less isn't a reset, so it can lose or multiply alerts.** README.md
   didn't list this. (500, safe), (0, boot), (10, safe), a reset soon after an earlier one, gives one
   alert for two entries. A clock corrected by 25 seconds just as safe mode begins, with frames ten
   seconds apart, gives three alerts for one entry. In that case the counter shows the true order.
6. **A second reset, or a clock that's set again, can lose an alert.** (T, nominal), (T+10, safe),
   (0, boot), (10, nominal), (T+40, safe) gives one alert for two entries, and "last mode nominal".
   So does (T, nominal), (0, boot), (10, safe), (4000, nominal), (0, boot), (10, safe).
7. **The same fault on a later pass gets no alert.** If two passes each have a reset and then
   (0, boot), (10, safe), only the first alerts, whatever the flags. A spacecraft that always takes the
   same time from a reset to safe mode would do this every time.
