#!/usr/bin/env python3
"""Checks that each recipient who isn't sent a mail is reported with the reply that they got."""
import itertools
import os

from beacons import NOMINAL, SAFE, beacon, write_capture
from fake_relay import Relay, make_certificate
from program import ANN, BO, CY, send

TEAM = ANN, BO, CY
NOT_SENT = 'beacon-mail: "SAFE MODE entered at 2027-01-07T00:00:10Z" wasn\'t sent to '
EXTENSIONS = ["250 AUTH PLAIN", "250-PIPELINING\r\n250 AUTH PLAIN"]

make_certificate()
write_capture("north.cap", [beacon(0, NOMINAL), beacon(1, SAFE)])


def send_to_team(relay, options=""):
    result = send(relay, f"--to {BO} --to {CY} {options}")
    return result.returncode, result.stderr


# The second run has only Bo and Cy left, and reports them as the first did.
HIDDEN = "(its text is hidden, as it may repeat the password)"
for extensions in EXTENSIONS:
    for tls, login, for_bo, for_cy in [
        ("off", "", "no such user", "try later"),
        ("starttls", "--user ops", HIDDEN, HIDDEN),
    ]:
        relay = Relay(tls)
        relay.extensions = extensions
        relay.overrides = {"RCPT TO:<bo": "550 no such user", "RCPT TO:<cy": "450 try later"}
        for _ in range(2):
            assert (outcome := send_to_team(relay, login)) == (
                1,
                f"{NOT_SENT}{BO}: the relay said 550 {for_bo}\n"
                f"{NOT_SENT}{CY}: the relay said 450 {for_cy}\n"
                f"beacon-mail: not all of the mail was sent to {BO}, {CY}\n",
            ), outcome


def reasons_in(errors):
    """Returns what each recipient is told about the alert."""
    lines = [line.removeprefix(NOT_SENT) for line in errors.splitlines() if NOT_SENT in line]
    pairs = [line.split(": ", 1) for line in lines]
    return [(member, reason) for members, reason in pairs for member in members.split(", ")]


def reasons_due(replies, last_reply, asked):
    """A refusal of a recipient is theirs alone. One of the mail, or a 421, is for all the rest."""
    closing = [member for member in asked if replies.get(member, "").startswith("421")]
    heard = asked[: asked.index(closing[0])] if closing else asked
    for_rest = replies[closing[0]] if closing else last_reply
    for member in TEAM:
        if member not in asked and not closing:
            yield member, "the relay would take no more recipients"
        elif reply := (member in heard and replies.get(member)) or for_rest:
            yield member, f"the relay said {reply}"


# Every mix of replies. A 552 can mean "too many recipients", so that the next isn't asked about.
relay = Relay("off")
failures = []
for extensions, last_stage, codes in itertools.product(
    EXTENSIONS, [None, "DATA", "message"], itertools.product([None, 550, 450, 552, 421], repeat=3)
):
    replies = {member: f"{code} not {member[:2]}" for member, code in zip(TEAM, codes) if code}
    last_reply = last_stage and "554 not this mail"
    relay.extensions, earlier = extensions, len(relay.conversations)
    relay.overrides = {f"RCPT TO:<{member}": reply for member, reply in replies.items()}
    if last_stage:
        relay.overrides[last_stage] = last_reply
    exit_code, errors = send_to_team(relay)
    os.remove(f"{relay.address}.log")

    asked = [member for member in TEAM if f"RCPT TO:<{member}>" in relay.conversations[earlier]]
    due = list(reasons_due(replies, last_reply, asked))
    if (exit_code, reasons_in(errors)) != (1 if due else 0, due):
        failures.append((extensions, relay.overrides, errors))
assert not failures, f"{len(failures)} mixes were misreported, such as {failures[0]}"
