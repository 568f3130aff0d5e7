#!/usr/bin/env python3
"""Runs the built program against a relay that speaks real SMTP and TLS."""
from beacons import NOMINAL, SAFE, beacon, write_capture
from fake_relay import PASSWORD, Relay, make_certificate
from program import ANN, BO, expect_failure, send

ALERT = "SAFE MODE entered at 2027-01-07T00:00:20Z"
DIGEST = "Pass digest 2027-01-07T00:00:10Z: 1 safe-mode entry, last mode safe"

make_certificate()
write_capture("north.cap", [beacon(1, NOMINAL), beacon(2, SAFE, flags=1)])
write_capture("south.cap", [beacon(1, NOMINAL), beacon(3, SAFE, flags=1)])


def send_pass(relay, options="", password=PASSWORD):
    """Unless the options have --tls, the default applies, whatever the relay offers."""
    return send(relay, f"--to {BO} {options}", "north.cap south.cap", ["--tls"], password)


# Each kind of connection delivers the alert and then the digest.
for tls, login in [("starttls", "--user ops"), ("implicit", "--user ops"), ("off", "")]:
    relay = Relay(tls)
    result = send_pass(relay, f"--tls {tls} {login}")
    assert result.returncode == 0, result
    assert relay.inbox(ANN) == relay.inbox(BO) == [ALERT, DIGEST], relay.mails
    assert set(relay.logins) == ({("ops", PASSWORD)} if login else set())

# A wrong password is tried once, and isn't shown even though the relay repeats it.
relay = Relay("starttls")
result = send_pass(relay, "--user ops", password="wrong-donkey")
expect_failure(result, 1, "beacon-mail: the relay refused the login, with code 535\n")
assert (len(relay.logins), relay.mails) == (1, [])

# A relay that offers no encryption gets neither the password nor the mail.
relay = Relay("off")
expect_failure(send_pass(relay, "--user ops"), 1, "beacon-mail: the relay doesn't offer STARTTLS\n")
assert (relay.logins, relay.mails) == ([], [])

# A silent pass is known by its files. A device has no time of its own, so it's always a new pass.
write_capture("silent.cap", [])
for capture, digest_count in [("silent.cap", 1), ("/dev/null", 2)]:
    relay = Relay("off")
    for _ in range(2):
        result = send(relay, captures=capture)
        assert result.returncode == 0, result
    assert relay.inbox(ANN) == ["Pass digest: no valid frames"] * digest_count, capture

# One refused recipient doesn't hold up the other, and a second run sends just what's missing.
relay = Relay("starttls")
relay.refused = {BO}
expect_failure(
    send_pass(relay),
    1,
    f'beacon-mail: "{ALERT}" wasn\'t sent to {BO}: the relay said 450 mailbox \ufffd[2J busy\n'
    f"beacon-mail: not all of the mail was sent to {BO}\n",
)
assert (relay.inbox(ANN), relay.inbox(BO)) == ([ALERT, DIGEST], [])
relay.refused = set()
assert send_pass(relay).returncode == 0
assert relay.inbox(ANN) == relay.inbox(BO) == [ALERT, DIGEST]

# So it is with a relay that pipelines commands, and asks for the name and the password in turn.
relay = Relay("starttls")
relay.extensions = "250-PIPELINING\r\n250 AUTH LOGIN"
for refused, served in [({ANN, BO}, []), ({ANN}, [BO]), (set(), [ANN, BO])]:
    relay.refused = refused
    assert send_pass(relay, "--user ops").returncode == (1 if refused else 0)
    for member in [ANN, BO]:
        assert relay.inbox(member) == ([ALERT, DIGEST] if member in served else []), relay.mails
assert set(relay.logins) == {("ops", PASSWORD)}

# An alert that the relay doesn't confirm holds back the digest, and is sent again as the same mail.
relay = Relay("off")
relay.confirms = False
expect_failure(
    send_pass(relay, "--tls off"),
    1,
    "beacon-mail: the relay closed the connection, so the last mail may or may not have been sent\n",
)
assert relay.inbox(ANN) == [ALERT]
relay.confirms = True
assert send_pass(relay, "--tls off").returncode == 0
assert relay.inbox(ANN) == [ALERT, ALERT, DIGEST]
assert [mail["Message-ID"] for _, mail in relay.mails[:2]] == ["<alert-1799280020-1@example.com>"] * 2

# A mail that's refused at any stage isn't logged as sent. Refusing the letter leaves the run going,
# and anything else ends it. Either way there's no digest, and a second run sends everything.
SAID = "the relay said 451 not now"
ENDED = f"beacon-mail: {SAID}\n"
WENT_ON = (
    f'beacon-mail: "{ALERT}" wasn\'t sent to {ANN}, {BO}: {SAID}\n'
    f"beacon-mail: not all of the mail was sent to {ANN}, {BO}\n"
)
for stage in ["greeting", "EHLO", "STARTTLS", "MAIL", "RCPT", "DATA", "message"]:
    relay = Relay("starttls")
    relay.overrides = {stage: "451 not now"}
    expect_failure(send_pass(relay), 1, WENT_ON if stage in ["RCPT", "DATA", "message"] else ENDED)
    assert relay.mails == []
    relay.overrides = {}
    assert send_pass(relay).returncode == 0
    assert relay.inbox(ANN) == relay.inbox(BO) == [ALERT, DIGEST], (stage, relay.mails)
