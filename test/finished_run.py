#!/usr/bin/env python3
"""Checks that a run whose mail is done doesn't hold up the next, however its output is stuck."""
import os

from beacons import NOMINAL, SAFE, beacon, write_capture
from fake_relay import Relay
from streams import sending, wait_for_mails

write_capture("long.cap", [beacon(n, SAFE if n % 2 else NOMINAL) for n in range(600)])
write_capture("next.cap", [beacon(1080, NOMINAL), beacon(1081, SAFE)])


def send_next_pass(relay, case):
    count = len(relay.mails)
    with sending("next.cap", relay) as program:
        wait_for_mails(relay, count + 2, case)
        assert program.wait(30) == 0, case
    assert relay.inbox("ann@example.com")[-2:] == [
        "SAFE MODE entered at 2027-01-07T03:00:10Z",
        "Pass digest 2027-01-07T03:00:00Z: 1 safe-mode entry, last mode safe",
    ]


relay = Relay("off")
reader, writer = os.pipe()
with sending("long.cap", relay, "--verbose", writer, writer) as first:
    os.close(writer)
    wait_for_mails(relay, 301, "the first run")
    send_next_pass(relay, "a long transcript")
    shown = open(reader, "rb").read()
    assert first.wait(30) == 0
    assert shown.endswith(b"\n> QUIT\nSent 301 mails. Nothing is left to send.\n"), shown[-200:]
