# beacon-mail

Decodes the beacon frames of a satellite pass from the ground stations' capture files. It mails the
team an alert for each entry into safe mode, and then one digest with each reading's range, the
frames lost and the mode history.

## Running it

Build it with `stet release -o out/beacon-mail`, and keep the folder out/ together. This prints the
mail for a sample pass, and sends nothing:

    out/beacon-mail preview examples/north.cap examples/south.cap

To send it, put the relay's password in the environment variable `RELAY_PASSWORD`, and run:

    out/beacon-mail send examples/north.cap examples/south.cap \
      --relay smtp.example.com:587 --user ops --from ops@example.com \
      --to ann@example.com --to bo@example.com

- `--user` can be left out if the relay needs no login.
- `--tls` is `starttls` (the default), `implicit` (for port 465) or `off` (which allows no login).
  To trust your own certificate authority, set `SSL_CERT_FILE`.
- `--sent-log` names the record of what's been sent, which is sent-mail.log in the current folder by
  default. With the same log, a second run sends only what's missing.

The exit code is 0 if everyone has been sent everything, 1 if some mail is still to send (so run it
again), and 2 if a bad option or file stopped it before it sent anything.

## Capture files

A capture file holds 22-byte frames back to back. Numbers are big-endian. **This layout is assumed,**
so see the open questions in NOTES.md.

| Offset | Size | Field |
|-|-|-|
| 0 | 4 | Sync marker, `1A CF FC 1D` |
| 4 | 4 | Frame counter, which goes up by one for each frame sent |
| 8 | 4 | Spacecraft time, in seconds since 1970 UTC |
| 12 | 1 | Mode: 0 boot, 1 nominal, 2 payload, 3 detumble, 4 safe |
| 13 | 1 | Flags, from bit 0: low battery, too hot, too cold, watchdog reset, attitude lost, memory error, radio fault, payload fault |
| 14 | 2 | Battery, in millivolts |
| 16 | 2 | Temperature, signed, in tenths of a degree Celsius |
| 18 | 4 | CRC-32 (as in zlib) of the 18 bytes before it |

## What's proved, and what's tested

Proved for every input:

- Decoding a valid frame and encoding it again gives the same bytes, and every encoded frame decodes
  to itself.
- Every frame that's read from a capture stands in that file with a correct checksum. Finding all the
  good frames, and the exact count of damaged ones, are only tested.
- The merged timeline has each frame that any station heard, once, in order, and no others.
- A pass's mail has exactly one alert for each entry into safe mode in that timeline, and no others.
- The digest isn't sent to anyone until the relay has accepted every alert for them, or the sent log
  says that it did before. Nobody is sent a mail that the log says they have, and only accepted mail
  is logged. The SMTP conversation and the log's file are only tested.

The compiler keeps the password's text inside src/login.stet, which only hands it to the SMTP
sign-in. That it stays out of the output when a relay repeats it in refusing a login is tested.

Also only tested: the wording and figures of the mails, the command line, two runs at once, and runs
that meet a crash, a full disk or a failing relay. The scripts in test/ need Python 3 and openssl.
