#!/usr/bin/env python3
"""Checks that the mail is sent, and the exit code says so, when nothing can be printed."""
import os
import subprocess

from beacons import NOMINAL, SAFE, beacon, write_capture
from fake_relay import Relay
from program import sending
from streams import closed_pipe

write_capture("north.cap", [beacon(1, NOMINAL), beacon(2, SAFE)])

broken = {"a closed pipe": closed_pipe()}
if os.path.exists("/dev/full"):
    broken["a full disk"] = os.open("/dev/full", os.O_WRONLY)

for name, output in broken.items():
    for errors in [subprocess.PIPE, output]:
        relay = Relay("off")
        with sending(relay, stdout=output, stderr=errors) as program:
            _, shown = program.communicate(timeout=60)
        assert (program.returncode, len(relay.mails)) == (0, 2), (name, shown, relay.mails)
        assert errors == output or b"warning: output was lost" in shown, (name, shown)
