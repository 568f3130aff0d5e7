#!/usr/bin/env python3
"""Previews and sends a pass of half a million frames, which is far more than a real one has."""
from beacons import NOMINAL, SAFE, beacon, write_capture
from fake_relay import Relay
from program import ANN, run, send

frames = [beacon(n, SAFE if n % 1000 >= 990 else NOMINAL) for n in range(500_000)]
write_capture("north.cap", frames[:300_000])
write_capture("south.cap", frames[200_000:])

result = run("preview north.cap south.cap")
assert result.returncode == 0, result.stderr
assert result.stdout.count("Subject: SAFE MODE entered") == 500
assert "Received         500000\n" in result.stdout
assert "Lost             0 " in result.stdout

# The clock is reset at the end of north's capture, and south hears nothing before that.
after_reset = [beacon(n, SAFE if n % 1000 < 10 else NOMINAL, start=0) for n in range(200_000)]
write_capture("reset_north.cap", frames[:299_000] + after_reset[:1000])
write_capture("reset_south.cap", after_reset)
result = run("preview reset_south.cap reset_north.cap")
assert result.returncode == 0, result.stderr
assert result.stdout.count("Subject: SAFE MODE entered") == 299 + 199  # It stays safe through it.
assert "Lost             0 " in result.stdout
assert "the clock was reset, from 2027-02-10T14:33:10Z to 1970-01-01T00:00:00Z.\n" in result.stdout

# Each marker makes the search try a checksum, so this is the slowest kind of damage.
write_capture("noise.cap", [bytes.fromhex("1acffc1d") * 5_500_000])
result = run("preview noise.cap")
assert result.returncode == 0, result.stderr
assert "noise.cap  0 valid, 1000000 failed checksum" in result.stdout

relay = Relay("off")
result = send(relay, captures="north.cap south.cap")
assert result.returncode == 0, result.stderr
inbox = relay.inbox(ANN)
assert len(inbox) == len(set(inbox)) == 501 and inbox[-1].startswith("Pass digest")

# With a history, the first run records it all, and the next pass is placed after it.
result = send(relay, "--history past", "north.cap south.cap")
assert (result.returncode, result.stderr) == (0, ""), result.stderr
assert relay.inbox(ANN) == inbox
write_capture("next.cap", [beacon(500_570, SAFE)])
result = run("preview next.cap --history past")
assert result.returncode == 0, result.stderr
assert result.stdout.count("Subject: SAFE MODE") == 1
assert "0 safe-mode entries, still safe since 2027-03-05T20:51:40Z\n" in result.stdout
