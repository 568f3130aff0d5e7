#!/usr/bin/env python3
"""Checks that a run's mail and outcome are the same, whatever is wrong with standard error."""
import itertools
import os
import subprocess
import time

from beacons import NOMINAL, SAFE, beacon, write_capture
from fake_relay import Relay, SilentRelay
from program import BO, sending
from streams import closed_pipe, full_pipe

write_capture("north.cap", [beacon(1, NOMINAL), beacon(2, SAFE)])


def start(relay, options, errors, shell_redirect=""):
    options = f"--to {BO} --history {relay.address}.past {options}"
    return sending(relay, options, "north.cap", subprocess.PIPE, errors, shell_redirect)


def outcome(options, refused, errors, shell_redirect=""):
    """Returns the exit code, the output, the mail, the sent log and the history."""
    relay = Relay("off")
    relay.refused = refused
    relay.extensions = f"250-{'x' * 500}\r\n" * 90 + "250 ok"  # Two of these fill a pipe.
    with start(relay, options, errors, shell_redirect) as program:
        exit_code = program.wait(timeout=60)
    mails = [(to, mail["Subject"], mail.get_payload()) for to, mail in relay.mails]
    files = [open(f"{relay.address}.{kind}", "rb").read() for kind in ["log", "past"]]
    return exit_code, program.stdout.read(), mails, files


for refused in [set(), {BO}]:
    expected = outcome("", refused, subprocess.DEVNULL)
    assert (expected[0], len(expected[2])) == (1 if refused else 0, 2), expected

    unread, stalled_pipe, _ = full_pipe()
    broken = {
        "a closed pipe": (closed_pipe(), ""),
        "no descriptor": (None, "2>&-"),
        "a pipe that's full already": (stalled_pipe, ""),
        "a pipe that the transcript fills": (subprocess.PIPE, ""),
    }
    if os.path.exists("/dev/full"):
        broken["a full disk"] = (None, "2>/dev/full")

    for name, (errors, shell_redirect) in broken.items():
        assert outcome("--verbose", refused, errors, shell_redirect) == expected, (name, refused)

# A reader who has only paused gets every line in order, without waiting for the relay to go on.
relay = SilentRelay()
reader, writer, size = full_pipe()
with start(relay, "--verbose", writer):
    os.close(writer)
    with relay.keeping_silent() as lines:
        assert reader.read(size + len(lines))[size:] == lines
    assert reader.read() == b"beacon-mail: the relay closed the connection\n"

# So does one who comes back just after the last mail.
relay = Relay("off")
reader, writer, size = full_pipe()
with start(relay, "--verbose", writer) as program:
    os.close(writer)
    assert any(line.startswith(b"Sent 2 mails.") for line in program.stdout)
    shown = reader.read()[size:]
    assert shown.count(b"* connecting") == 2 and shown.endswith(b"< 250 queued\n> QUIT\n"), shown

# No warning or refusal holds up the mail that comes after it, with or without --verbose. Without
# it, the run waits for its reader in the end, so that none of them is lost.
TROUBLES = {
    "a refusal": (f"--to {BO}", subprocess.DEVNULL, b"450 mailbox"),
    "the history": ("--history gone/past", subprocess.DEVNULL, b"Run it again"),
    "lost output": ("", closed_pipe(), b"output was lost"),
}
for name, option in itertools.product(TROUBLES, ["", "--verbose"]):
    options, output, words = TROUBLES[name]
    relay = Relay("off")
    relay.refused = {BO}
    reader, writer, size = full_pipe()
    with sending(relay, f"{options} {option}", stdout=output, stderr=writer) as program:
        os.close(writer)
        relay.wait_for_mails(2, (name, option))
        if (name, option) == ("a refusal", ""):
            time.sleep(6)
        assert words in reader.read(), (name, option)
        assert program.wait(30) == (0 if name == "lost output" else 1), (name, option)
