#!/usr/bin/env python3
"""Checks what a refusal holds back, and that each recipient is reported with their own reply."""
import itertools
import os

from beacons import NOMINAL, SAFE, beacon, write_capture
from fake_relay import PASSWORD, Relay, make_certificate
from program import ANN, BO, CY, expect_failure, send

TEAM = ANN, BO, CY
ALERT = "SAFE MODE entered at 2027-01-07T00:00:10Z"
DIGEST = "Pass digest 2027-01-07T00:00:00Z: 1 safe-mode entry, last mode safe"
NOT_SENT = f'beacon-mail: "{ALERT}" wasn\'t sent to '
EXTENSIONS = ["250 AUTH PLAIN", "250-PIPELINING\r\n250 AUTH PLAIN"]

make_certificate()
write_capture("north.cap", [beacon(0, NOMINAL), beacon(1, SAFE)])

# One refused recipient doesn't hold up the other, and a second run sends just what's missing.
relay = Relay("starttls")
relay.refused = {BO}
expect_failure(
    send(relay, f"--to {BO}"),
    1,
    f"{NOT_SENT}{BO}: the relay said 450 mailbox \ufffd[2J busy\n"
    f"beacon-mail: not all of the mail was sent to {BO}\n",
)
assert (relay.inbox(ANN), relay.inbox(BO)) == ([ALERT, DIGEST], [])
relay.refused = set()
assert send(relay, f"--to {BO}").returncode == 0
assert relay.inbox(ANN) == relay.inbox(BO) == [ALERT, DIGEST]

# So it is with a relay that pipelines commands, and asks for the name and the password in turn.
relay = Relay("starttls")
relay.extensions = "250-PIPELINING\r\n250 AUTH LOGIN"
for refused, served in [({ANN, BO}, []), ({ANN}, [BO]), (set(), [ANN, BO])]:
    relay.refused = refused
    assert send(relay, f"--to {BO} --user ops").returncode == (1 if refused else 0)
    for member in [ANN, BO]:
        assert relay.inbox(member) == ([ALERT, DIGEST] if member in served else []), relay.mails
assert set(relay.logins) == {("ops", PASSWORD)}

# A mail that's refused at any stage isn't logged as sent. Refusing the letter leaves the run going,
# and anything else ends it. Either way there's no digest, and a second run sends everything.
SAID = "the relay said 451 not now"
ENDED = f"beacon-mail: {SAID}\n"
WENT_ON = (
    f"{NOT_SENT}{ANN}, {BO}: {SAID}\n"
    f"beacon-mail: not all of the mail was sent to {ANN}, {BO}\n"
)
for stage in ["greeting", "EHLO", "STARTTLS", "MAIL", "RCPT", "DATA", "message"]:
    relay = Relay("starttls")
    relay.overrides = {stage: "451 not now"}
    result = send(relay, f"--to {BO}")
    expect_failure(result, 1, WENT_ON if stage in ["RCPT", "DATA", "message"] else ENDED)
    assert relay.mails == []
    relay.overrides = {}
    assert send(relay, f"--to {BO}").returncode == 0
    assert relay.inbox(ANN) == relay.inbox(BO) == [ALERT, DIGEST], (stage, relay.mails)


def send_to_team(relay, options=""):
    result = send(relay, f"--to {BO} --to {CY} {options}")
    return result.returncode, result.stderr


# The second run has only Bo and Cy left, and reports them as the first did.
HIDDEN = "(its text is hidden, as it may repeat the password)"
for extensions in EXTENSIONS:
    for tls, login, for_bo, for_cy in [
        ("off", "", "no such user", "try later"),
        ("starttls", "--user ops", HIDDEN, HIDDEN),
    ]:
        relay = Relay(tls)
        relay.extensions = extensions
        relay.overrides = {"RCPT TO:<bo": "550 no such user", "RCPT TO:<cy": "450 try later"}
        for _ in range(2):
            assert (outcome := send_to_team(relay, login)) == (
                1,
                f"{NOT_SENT}{BO}: the relay said 550 {for_bo}\n"
                f"{NOT_SENT}{CY}: the relay said 450 {for_cy}\n"
                f"beacon-mail: not all of the mail was sent to {BO}, {CY}\n",
            ), outcome


def reasons_in(errors):
    """Returns what each recipient is told about the alert."""
    lines = [line.removeprefix(NOT_SENT) for line in errors.splitlines() if NOT_SENT in line]
    pairs = [line.split(": ", 1) for line in lines]
    return [(member, reason) for members, reason in pairs for member in members.split(", ")]


def reasons_due(replies, last_reply, asked):
    """A refusal of a recipient is theirs alone. One of the mail, or a 421, is for all the rest."""
    closing = [member for member in asked if replies.get(member, "").startswith("421")]
    heard = asked[: asked.index(closing[0])] if closing else asked
    for_rest = replies[closing[0]] if closing else last_reply
    for member in TEAM:
        if member not in asked and not closing:
            yield member, "the relay would take no more recipients"
        elif reply := (member in heard and replies.get(member)) or for_rest:
            yield member, f"the relay said {reply}"


# Every mix of replies. A 552 can mean "too many recipients", so that the next isn't asked about.
relay = Relay("off")
failures = []
for extensions, last_stage, codes in itertools.product(
    EXTENSIONS, [None, "DATA", "message"], itertools.product([None, 550, 450, 552, 421], repeat=3)
):
    replies = {member: f"{code} not {member[:2]}" for member, code in zip(TEAM, codes) if code}
    last_reply = last_stage and "554 not this mail"
    relay.extensions, earlier = extensions, len(relay.conversations)
    relay.overrides = {f"RCPT TO:<{member}": reply for member, reply in replies.items()}
    if last_stage:
        relay.overrides[last_stage] = last_reply
    exit_code, errors = send_to_team(relay)
    os.remove(f"{relay.address}.log")

    asked = [member for member in TEAM if f"RCPT TO:<{member}>" in relay.conversations[earlier]]
    due = list(reasons_due(replies, last_reply, asked))
    if (exit_code, reasons_in(errors)) != (1 if due else 0, due):
        failures.append((extensions, relay.overrides, errors))
assert not failures, f"{len(failures)} mixes were misreported, such as {failures[0]}"
