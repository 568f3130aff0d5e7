#!/usr/bin/env python3
"""Checks that each recipient who isn't sent a mail is reported with the reply that they got."""
from beacons import NOMINAL, SAFE, beacon, run, write_capture
from fake_relay import PASSWORD, Relay, make_certificate

TEAM = ANN, BO, CY = "ann@example.com", "bo@example.com", "cy@example.com"
NOT_SENT = 'beacon-mail: "SAFE MODE entered at 2027-01-07T00:00:10Z" wasn\'t sent to '
EXTENSIONS = ["250 AUTH PLAIN", "250-PIPELINING\r\n250 AUTH PLAIN"]

make_certificate()
write_capture("north.cap", [beacon(0, NOMINAL), beacon(1, SAFE)])


def send(relay, options=""):
    result = run(
        f"send north.cap --relay {relay.address} --tls {relay.tls} --from ops@example.com"
        f" --to {ANN} --to {BO} --to {CY} --sent-log {relay.address}.log {options}",
        RELAY_PASSWORD=PASSWORD,
        SSL_CERT_FILE="relay.pem",
    )
    return result.returncode, result.stderr


# The second run has only Bo and Cy left, and reports them as the first did.
HIDDEN = "(its text is hidden, as it may repeat the password)"
for extensions in EXTENSIONS:
    for tls, login, for_bo, for_cy in [
        ("off", "", "no such user", "try later"),
        ("starttls", "--user ops", HIDDEN, HIDDEN),
    ]:
        relay = Relay(tls)
        relay.extensions = extensions
        relay.overrides = {"RCPT TO:<bo": "550 no such user", "RCPT TO:<cy": "450 try later"}
        for _ in range(2):
            assert (outcome := send(relay, login)) == (
                1,
                f"{NOT_SENT}{BO}: the relay said 550 {for_bo}\n"
                f"{NOT_SENT}{CY}: the relay said 450 {for_cy}\n"
                f"beacon-mail: not all of the mail was sent to {BO}, {CY}\n",
            ), outcome
