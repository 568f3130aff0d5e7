#!/usr/bin/env python3
"""Previews a pass of half a million frames, which is far more than a real one has."""
from beacons import NOMINAL, SAFE, beacon, run, write_capture

frames = [beacon(n, SAFE if n % 1000 >= 990 else NOMINAL) for n in range(500_000)]
write_capture("north.cap", frames[:300_000])
write_capture("south.cap", frames[200_000:])

result = run("preview north.cap south.cap")
assert result.returncode == 0, result.stderr
assert result.stdout.count("Subject: SAFE MODE entered") == 500
assert "Received         500000\n" in result.stdout
assert "Lost             0 " in result.stdout
