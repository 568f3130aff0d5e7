#!/usr/bin/env python3
"""Tries --history on a real disk, with a pipe and a folder that's missing."""
import os

from beacons import NOMINAL, SAFE, beacon, write_capture
from fake_relay import Relay
from program import ANN, expect_failure, send

relay = Relay("off")
write_capture("north.cap", [beacon(1, NOMINAL), beacon(2, SAFE)])

# Reading a pipe might never end.
os.mkfifo("pipe")
expect_failure(send(relay, "--history pipe"), 2, 'beacon-mail: "pipe" isn\'t a history\n')
assert relay.mails == []

# A history that can't be made holds up no mail.
result = send(relay, "--history missing/past")
assert result.returncode == 1 and "missing from the history" in result.stderr, result
assert len(relay.inbox(ANN)) == 2
