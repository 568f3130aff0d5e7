#!/usr/bin/env python3
"""Has the relay repeat the password wherever it can, and checks that the output doesn't show it."""
import base64
import itertools
import os

from beacons import NOMINAL, SAFE, beacon, write_capture
from fake_relay import PASSWORD, Relay, make_certificate
from program import BO, send

make_certificate()
write_capture("north.cap", [beacon(1, NOMINAL), beacon(2, SAFE)])
relay = Relay("starttls")


def output_after(stage, reply, option="", trusted="relay.pem"):
    relay.overrides = {stage: reply}
    result = send(relay, f"--user ops --to {BO} {option}", without=["--tls"], trusted=trusted)
    assert result.returncode == 1, result
    os.remove(f"{relay.address}.log")
    return result.stdout + result.stderr


# A relay may know the password before the sign-in, from the connection for an earlier mail.
STAGES = ["greeting", "EHLO", "STARTTLS", "AUTH", "MAIL", "RCPT", "RCPT TO:<bo", "DATA", "message"]
ECHOES = [PASSWORD, base64.b64encode(f"\0ops\0{PASSWORD}".encode()).decode()]

# Whatever the reply's text is, the output is the same, so no spelling of the password can get out.
for stage, option in itertools.product(STAGES, ["", "--verbose"]):
    for start in ["550 ", "450 ", "421 ", "nonsense "]:
        plain = output_after(stage, f"{start}no", option)
        assert not any(echo in plain for echo in ECHOES)
        assert start == "nonsense " or start.strip() in plain, (stage, plain)
        for echo in ECHOES:
            assert output_after(stage, f"{start}{echo}", option) == plain, (stage, start, echo)

# --verbose also shows the replies that accept a command, and those that are cut short.
for echo in ECHOES:
    relay.extensions = f"250-{echo}\r\n250 AUTH PLAIN"
    relay.last_words = {"DATA": f"554-{echo}\r\n{echo}".encode()}
    output = output_after("MAIL", f"250 {echo}", "--verbose")
    assert "< 554-(hidden)\n< (hidden)\n" in output and echo not in output, output

# A relay whose certificate isn't trusted is never given the password.
relay.logins.clear()
assert "can't secure the connection" in output_after("none", "", trusted=make_certificate("other"))
assert relay.logins == []
