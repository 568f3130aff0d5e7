#!/usr/bin/env python3
"""Checks what --verbose shows of a conversation with a relay that speaks real SMTP and TLS."""
import subprocess

from beacons import NOMINAL, SAFE, beacon, write_capture
from fake_relay import Relay, SilentRelay, make_certificate
from program import ANN, BO, send, sending

make_certificate()
write_capture("north.cap", [beacon(0, NOMINAL), beacon(1, SAFE)])


def send_verbose(relay, options="", trusted="relay.pem"):
    result = send(relay, f"--verbose {options}", trusted=trusted)
    return result.returncode, result.stderr.replace(relay.address, "RELAY")


BO_REFUSED = """\
* connecting to RELAY
< 220 ready
> EHLO example.com
< 250-relay
< 250 8BITMIME
> MAIL FROM:<ops@example.com>
< 250 ok
> RCPT TO:<ann@example.com>
< 250 ok
> RCPT TO:<bo@example.com>
< 550 no such user
> DATA
< 354 go ahead
* message: SAFE MODE entered at 2027-01-07T00:00:10Z
< 250 queued
> QUIT
beacon-mail: "SAFE MODE entered at 2027-01-07T00:00:10Z" wasn't sent to bo@example.com: \
the relay said 550 no such user
* connecting to RELAY
< 220 ready
> EHLO example.com
< 250-relay
< 250 8BITMIME
> MAIL FROM:<ops@example.com>
< 250 ok
> RCPT TO:<ann@example.com>
< 250 ok
> DATA
< 354 go ahead
* message: Pass digest 2027-01-07T00:00:00Z: 1 safe-mode entry, last mode safe
< 250 queued
> QUIT
beacon-mail: not all of the mail was sent to bo@example.com
"""

# It's the same however the replies arrive, and a run with nothing left to send shows nothing.
for trickles in [False, True]:
    relay = Relay("off")
    relay.extensions, relay.trickles = "250 8BITMIME", trickles
    relay.overrides = {"RCPT TO:<bo": "550 no such user"}
    assert (shown := send_verbose(relay, f"--to {BO}")) == (1, BO_REFUSED), shown
    assert send_verbose(relay) == (0, "")

# A line that's cut short is shown as far as it came.
relay = Relay("off")
relay.last_words = {"greeting": b"421 too bu"}
assert send_verbose(relay) == (
    1,
    "* connecting to RELAY\n< 421 too bu\nbeacon-mail: the relay closed the connection\n",
)

# The connection is only called encrypted once it is.
code, shown = send_verbose(Relay("starttls"))
assert code == 0 and "> STARTTLS\n< 220 go ahead\n* encrypted\n> EHLO example.com\n" in shown, shown
code, shown = send_verbose(Relay("implicit"))
assert code == 0 and shown.splitlines()[1] == "* encrypted", shown

other = make_certificate("other")
for tls in ["starttls", "implicit"]:
    code, shown = send_verbose(Relay(tls), trusted=other)
    assert code == 1 and "can't secure the connection" in shown, shown
    assert "* encrypted" not in shown, shown

# Commands that go together each get a line, and no QUIT is shown where none is sent.
relay = Relay("off")
relay.extensions, relay.refused = "250 PIPELINING", {ANN, BO}
code, shown = send_verbose(relay, f"--to {BO}")
assert "> RCPT TO:<ann@example.com>\n> RCPT TO:<bo@example.com>\n" in shown, shown
assert shown.count("< 450 mailbox \ufffd[2J busy\n") == 2 and "QUIT" not in shown, shown

# With a login, the credentials are hidden, and so is the text of each reply.
for mechanism, sign_in in [
    ("PLAIN", "> AUTH PLAIN (hidden)\n"),
    ("LOGIN", "> AUTH LOGIN\n" + "< 334 (hidden)\n> (hidden)\n" * 2),
]:
    relay = Relay("implicit")
    relay.extensions = f"250 AUTH {mechanism}"
    code, shown = send_verbose(relay, "--user ops")
    assert code == 0 and shown.startswith(
        "* connecting to RELAY\n* encrypted\n< 220 (hidden)\n> EHLO example.com\n"
        f"< 250-(hidden)\n< 250 (hidden)\n{sign_in}< 235 (hidden)\n> MAIL FROM:<ops@example.com>\n"
    ), shown

# While the relay is silent, all that led up to it can already be read.
relay = SilentRelay()
with sending(relay, "--verbose", stderr=subprocess.PIPE) as program:
    with relay.keeping_silent() as lines:
        assert program.stderr.read(len(lines)) == lines
        assert program.poll() is None
