#!/usr/bin/env python3
"""Checks that a run which has waited long for its turn doesn't then wait for standard error."""
import os
import time
from concurrent.futures import ThreadPoolExecutor

from beacons import NOMINAL, SAFE, beacon, write_capture
from fake_relay import Relay
from program import ANN, sending
from streams import full_pipe

write_capture("first.cap", [beacon(0, NOMINAL)])
write_capture("second.cap", [beacon(1080, NOMINAL), beacon(1081, SAFE)])


def check_wait_for_sent_log(option):
    relay = Relay("off")
    relay.before_confirming = lambda _: time.sleep(15 if len(relay.mails) == 1 else 0)
    reader, writer, size = full_pipe()
    with sending(relay, captures="first.cap") as first:
        relay.wait_for_mails(1, option)
        with sending(relay, option, "second.cap", stderr=writer) as second:
            os.close(writer)
            relay.wait_for_mails(3, option)
            shown = reader.read()[size:].decode().splitlines()
            assert (first.wait(30), second.wait(30)) == (0, 0)

    assert relay.inbox(ANN)[1:] == [
        "SAFE MODE entered at 2027-01-07T03:00:10Z",
        "Pass digest 2027-01-07T03:00:00Z: 1 safe-mode entry, last mode safe",
    ]
    notices = [line for line in shown if line[:2] not in ["* ", "> ", "< "]]
    assert notices == ["beacon-mail: waiting for the sent log"], notices


with ThreadPoolExecutor() as pool:
    list(pool.map(check_wait_for_sent_log, ["", "--verbose"]))
