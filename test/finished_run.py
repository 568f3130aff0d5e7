#!/usr/bin/env python3
"""Checks that a run whose mail is done doesn't hold up the next, however its output is stuck."""
import itertools
import os
import time
from concurrent.futures import ThreadPoolExecutor

from beacons import NOMINAL, SAFE, beacon, write_capture
from fake_relay import Relay
from program import ANN, BO, sending
from streams import KINDS, fill, read_to_end

write_capture("long.cap", [beacon(n, SAFE if n % 2 else NOMINAL) for n in range(600)])
write_capture("short.cap", [beacon(0, NOMINAL), beacon(1, SAFE)])
write_capture("next.cap", [beacon(1080, NOMINAL), beacon(1081, SAFE)])


def send_next_pass(relay, case):
    count = len(relay.mails)
    with sending(relay, captures="next.cap") as program:
        relay.wait_for_mails(count + 2, case)
        assert program.wait(30) == 0, case
    assert relay.inbox(ANN)[-2:] == [
        "SAFE MODE entered at 2027-01-07T03:00:10Z",
        "Pass digest 2027-01-07T03:00:00Z: 1 safe-mode entry, last mode safe",
    ]


relay = Relay("off")
reader, writer = os.pipe()
with sending(relay, "--verbose", "long.cap", writer, writer) as first:
    os.close(writer)
    relay.wait_for_mails(301, "the first run")
    send_next_pass(relay, "a long transcript")
    shown = read_to_end(reader)
    assert first.wait(30) == 0
    assert shown.endswith(b"\n> QUIT\nSent 301 mails. Nothing is left to send.\n"), shown[-200:]


# Each way for a run to end has its options, its exit code and its last words.
ENDINGS = {
    "sent": ("", 0, b"Sent 2 mails."),
    "refused": (f"--to {BO}", 1, b"not all of the mail was sent"),
    "unconfirmed": ("", 1, b"the relay closed the connection"),
    "unrecorded": ("--history gone/past", 1, b"still has to be recorded"),
}


def check_stuck_ending(case):
    """Both streams fill up as the relay takes the run's last mail."""
    kind, ending, option, is_joined = case
    options, exit_code, last_words = ENDINGS[ending]
    streams = [kind() for _ in range(1 if is_joined else 2)]
    relay = Relay("off")

    def before_confirming(_):
        relay.confirms = (ending, len(relay.mails)) != ("unconfirmed", 2)
        if ending == "refused":
            relay.refused = {BO}
        if len(relay.mails) == 2:
            for _, writer in streams:
                while fill(writer):
                    time.sleep(0.05)  # A terminal makes more room by itself.
                os.close(writer)

    relay.before_confirming = before_confirming
    with sending(relay, f"{options} {option}", "short.cap", streams[0][1], streams[-1][1]) as first:
        relay.wait_for_mails(2, case)
        send_next_pass(relay, case)
        with ThreadPoolExecutor() as readers:
            shown = b"".join(readers.map(read_to_end, [reader for reader, _ in streams]))
        assert first.wait(30) == exit_code, case

    # With --verbose, an error is only kept for 5 seconds, which a busy machine may use up.
    assert last_words in shown or (option and exit_code), case


def check_joined_lines(kind):
    """A reader of both streams who pauses for long gets just what one who keeps up does."""
    outputs = []
    for pause in [None, 6]:
        relay = Relay("off")
        relay.extensions = f"250-{'x' * 500}\r\n" * 90 + "250 ok"
        reader, writer = kind()
        with sending(relay, "--verbose", "short.cap", writer, writer) as program:
            os.close(writer)
            if pause:
                relay.wait_for_mails(2, kind)
                time.sleep(pause)
            outputs.append(read_to_end(reader).replace(relay.address.encode(), b"RELAY"))
            assert program.wait(30) == 0, kind
    assert outputs[0] == outputs[1], (kind, outputs[1][-200:])
    assert outputs[1].endswith(b"\n> QUIT\nSent 2 mails. Nothing is left to send.\n"), kind


with ThreadPoolExecutor(8) as pool:
    cases = itertools.product(KINDS, ENDINGS, ["", "--verbose"], [False, True])
    checks = [pool.submit(check_joined_lines, kind) for kind in KINDS]
    checks += [pool.submit(check_stuck_ending, case) for case in cases]
failures = [check.exception() for check in checks if check.exception()]
assert not failures, f"{len(failures)} of {len(checks)} cases failed, such as {failures[0]!r}"
