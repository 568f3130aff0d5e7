#!/usr/bin/env python3
"""Checks that the mail is sent, and the exit code says so, when nothing can be printed."""
import os
import subprocess

from beacons import NOMINAL, SAFE, beacon, write_capture
from fake_relay import Relay

write_capture("north.cap", [beacon(1, NOMINAL), beacon(2, SAFE)])

reader, closed_pipe = os.pipe()
os.close(reader)
broken = {"a closed pipe": closed_pipe}
if os.path.exists("/dev/full"):
    broken["a full disk"] = os.open("/dev/full", os.O_WRONLY)

for name, output in broken.items():
    for errors in [subprocess.PIPE, output]:
        relay = Relay("off")
        arguments = (
            f"send north.cap --relay {relay.address} --tls off"
            " --from ops@example.com --to ann@example.com"
        )
        result = subprocess.run(
            [os.environ["PROGRAM"], *arguments.split()], stdout=output, stderr=errors, timeout=60
        )
        assert (result.returncode, len(relay.mails)) == (0, 2), (name, result, relay.mails)
        assert errors == output or b"warning: output was lost" in result.stderr, (name, result)
        os.remove("sent-mail.log")
