#!/usr/bin/env python3
"""Checks what --verbose shows of a conversation with a relay that speaks real SMTP and TLS."""
import os
import socket
import subprocess

from beacons import NOMINAL, SAFE, beacon, run, write_capture
from fake_relay import PASSWORD, Relay, make_certificate

make_certificate()
write_capture("north.cap", [beacon(0, NOMINAL), beacon(1, SAFE)])


def arguments(address, options):
    return (
        f"send north.cap --relay {address} --from ops@example.com --to ann@example.com --verbose"
        f" --sent-log {address}.log {options}"
    )


def send(relay, options="", trusted="relay.pem"):
    result = run(
        arguments(relay.address, f"--tls {relay.tls} {options}"),
        RELAY_PASSWORD=PASSWORD,
        SSL_CERT_FILE=trusted,
    )
    return result.returncode, result.stderr.replace(relay.address, "RELAY")


BO_REFUSED = """\
* connecting to RELAY
< 220 ready
> EHLO example.com
< 250-relay
< 250 8BITMIME
> MAIL FROM:<ops@example.com>
< 250 ok
> RCPT TO:<ann@example.com>
< 250 ok
> RCPT TO:<bo@example.com>
< 550 no such user
> DATA
< 354 go ahead
* message: SAFE MODE entered at 2027-01-07T00:00:10Z
< 250 queued
> QUIT
beacon-mail: "SAFE MODE entered at 2027-01-07T00:00:10Z" wasn't sent to bo@example.com: \
the relay said 550 no such user
* connecting to RELAY
< 220 ready
> EHLO example.com
< 250-relay
< 250 8BITMIME
> MAIL FROM:<ops@example.com>
< 250 ok
> RCPT TO:<ann@example.com>
< 250 ok
> DATA
< 354 go ahead
* message: Pass digest 2027-01-07T00:00:00Z: 1 safe-mode entry, last mode safe
< 250 queued
> QUIT
beacon-mail: not all of the mail was sent to bo@example.com
"""

# It's the same however the replies arrive, and a run with nothing left to send shows nothing.
for trickles in [False, True]:
    relay = Relay("off")
    relay.extensions, relay.trickles = "250 8BITMIME", trickles
    relay.overrides = {"RCPT TO:<bo": "550 no such user"}
    assert (shown := send(relay, "--to bo@example.com")) == (1, BO_REFUSED), shown
    assert send(relay) == (0, "")

# A line that's cut short is shown as far as it came.
relay = Relay("off")
relay.last_words = {"greeting": b"421 too bu"}
assert send(relay) == (
    1,
    "* connecting to RELAY\n< 421 too bu\nbeacon-mail: the relay closed the connection\n",
)

# The connection is only called encrypted once it is.
code, shown = send(Relay("starttls"))
assert code == 0 and "> STARTTLS\n< 220 go ahead\n* encrypted\n> EHLO example.com\n" in shown, shown
code, shown = send(Relay("implicit"))
assert code == 0 and shown.splitlines()[1] == "* encrypted", shown

os.mkdir("other")
os.chdir("other")
make_certificate()
os.chdir("..")
for tls in ["starttls", "implicit"]:
    code, shown = send(Relay(tls), trusted="other/relay.pem")
    assert code == 1 and "can't secure the connection" in shown and "* encrypted" not in shown, shown

# Commands that go together each get a line, and no QUIT is shown where none is sent.
relay = Relay("off")
relay.extensions, relay.refused = "250 PIPELINING", {"ann@example.com", "bo@example.com"}
code, shown = send(relay, "--to bo@example.com")
assert "> RCPT TO:<ann@example.com>\n> RCPT TO:<bo@example.com>\n" in shown, shown
assert shown.count("< 450 mailbox \ufffd[2J busy\n") == 2 and "QUIT" not in shown, shown

# With a login, the credentials are hidden, and so is the text of each reply.
for mechanism, sign_in in [
    ("PLAIN", "> AUTH PLAIN (hidden)\n"),
    ("LOGIN", "> AUTH LOGIN\n" + "< 334 (hidden)\n> (hidden)\n" * 2),
]:
    relay = Relay("implicit")
    relay.extensions = f"250 AUTH {mechanism}"
    code, shown = send(relay, "--user ops")
    assert code == 0 and shown.startswith(
        "* connecting to RELAY\n* encrypted\n< 220 (hidden)\n> EHLO example.com\n"
        f"< 250-(hidden)\n< 250 (hidden)\n{sign_in}< 235 (hidden)\n> MAIL FROM:<ops@example.com>\n"
    ), shown

# While the relay is silent, all that led up to it can already be read.
with socket.create_server(("127.0.0.1", 0)) as listener:
    listener.settimeout(30)
    address = f"127.0.0.1:{listener.getsockname()[1]}"
    command = [os.environ["PROGRAM"], *arguments(address, "--tls off").split()]
    with subprocess.Popen(command, stdout=subprocess.DEVNULL, stderr=subprocess.PIPE) as program:
        with listener.accept()[0] as connection:
            connection.sendall(b"220 ready\r\n")
            for line in [f"* connecting to {address}", "< 220 ready", "> EHLO example.com"]:
                assert program.stderr.readline().decode() == f"{line}\n"
            assert program.poll() is None
