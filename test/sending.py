#!/usr/bin/env python3
"""Runs the built program against a relay that speaks real SMTP and TLS."""
from beacons import NOMINAL, SAFE, beacon, write_capture
from fake_relay import PASSWORD, Relay, make_certificate
from program import ANN, BO, expect_failure, send

ALERT = "SAFE MODE entered at 2027-01-07T00:00:20Z"
DIGEST = "Pass digest 2027-01-07T00:00:10Z: 1 safe-mode entry, last mode safe"

make_certificate()
write_capture("north.cap", [beacon(1, NOMINAL), beacon(2, SAFE, flags=1)])
write_capture("south.cap", [beacon(1, NOMINAL), beacon(3, SAFE, flags=1)])


def send_pass(relay, options="", password=PASSWORD):
    """Unless the options have --tls, the default applies, whatever the relay offers."""
    return send(relay, f"--to {BO} {options}", "north.cap south.cap", ["--tls"], password)


# Each kind of connection delivers the alert and then the digest.
for tls, login in [("starttls", "--user ops"), ("implicit", "--user ops"), ("off", "")]:
    relay = Relay(tls)
    result = send_pass(relay, f"--tls {tls} {login}")
    assert result.returncode == 0, result
    assert relay.inbox(ANN) == relay.inbox(BO) == [ALERT, DIGEST], relay.mails
    assert set(relay.logins) == ({("ops", PASSWORD)} if login else set())

# A wrong password is tried once, and isn't shown even though the relay repeats it.
relay = Relay("starttls")
result = send_pass(relay, "--user ops", password="wrong-donkey")
expect_failure(result, 1, "beacon-mail: the relay refused the login, with code 535\n")
assert (len(relay.logins), relay.mails) == (1, [])

# A relay that offers no encryption gets neither the password nor the mail.
relay = Relay("off")
expect_failure(send_pass(relay, "--user ops"), 1, "beacon-mail: the relay doesn't offer STARTTLS\n")
assert (relay.logins, relay.mails) == ([], [])

# A silent pass is known by its files. A device has no time of its own, so it's always a new pass.
write_capture("silent.cap", [])
for capture, digest_count in [("silent.cap", 1), ("/dev/null", 2)]:
    relay = Relay("off")
    for _ in range(2):
        result = send(relay, captures=capture)
        assert result.returncode == 0, result
    assert relay.inbox(ANN) == ["Pass digest: no valid frames"] * digest_count, capture

# An alert that the relay doesn't confirm holds back the digest, and is sent again as the same mail.
relay = Relay("off")
relay.confirms = False
doubt = "so the last mail may or may not have been sent"
result = send_pass(relay, "--tls off")
expect_failure(result, 1, f"beacon-mail: the relay closed the connection, {doubt}\n")
assert relay.inbox(ANN) == [ALERT]
relay.confirms = True
assert send_pass(relay, "--tls off").returncode == 0
assert relay.inbox(ANN) == [ALERT, ALERT, DIGEST]
message_ids = [mail["Message-ID"] for _, mail in relay.mails[:2]]
assert message_ids == ["<alert-1799280020-1@example.com>"] * 2
