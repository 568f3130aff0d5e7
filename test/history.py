#!/usr/bin/env python3
"""Tries --history on a real disk, with links, a pipe and a folder that's missing."""
import os

from beacons import NOMINAL, SAFE, beacon, write_capture
from fake_relay import Relay
from program import ANN, expect_failure, run, send

relay = Relay("off")
write_capture("north.cap", [beacon(1, NOMINAL), beacon(2, SAFE)])


def send_with(options):
    return send(relay, options, without=["--sent-log"])


def expect_refusal(options, message):
    expect_failure(send_with(options), 2, f"beacon-mail: {message}\n")
    assert relay.mails == []


# A link can't make the sent log the history, whether or not the file is there yet.
os.symlink("team.log", "link")
expect_refusal("--history link --sent-log team.log", "the history can't be the sent log")
expect_refusal("--history team.log --sent-log link", "the history can't be the sent log")
assert not os.path.exists("team.log")
open("team.log", "w").close()
os.link("team.log", "twin")
for name in ["link", "twin"]:
    expect_refusal(f"--history {name} --sent-log team.log", "the history can't be the sent log")
assert os.path.getsize("team.log") == 0

os.mkfifo("pipe")
expect_refusal("--history pipe", '"pipe" isn\'t a history')

# A history that can't be made holds up no mail.
result = send_with("--history missing/past")
assert result.returncode == 1 and "missing from the history" in result.stderr, result
assert len(relay.inbox(ANN)) == 2

# A history may be behind a link, which stays one.
os.mkdir("store")
os.symlink("store/past", "past")
for _ in range(2):
    result = send_with("--history past")
    assert (result.returncode, result.stderr) == (0, ""), result
assert os.path.islink("past") and os.listdir("store") == ["past"]
write_capture("north.cap", [beacon(570, SAFE)])
assert "still safe since 2027-01-07T00:00:20Z" in run("preview north.cap --history past").stdout

# A link into a missing folder holds up no mail either, and works once the folder is there.
relay = Relay("off")
write_capture("north.cap", [beacon(0, NOMINAL), beacon(1, SAFE)])
os.remove("past")
os.symlink("gone/past", "past")
result = send_with("--history past --sent-log new.log")
assert result.returncode == 1 and "Run it again" in result.stderr, result
assert [subject[:9] for subject in relay.inbox(ANN)] == ["SAFE MODE", "Pass dige"], relay.mails
assert os.readlink("past") == "gone/past" and not os.path.exists("gone")
os.mkdir("gone")
result = send_with("--history past --sent-log new.log")
assert (result.returncode, result.stderr, len(relay.mails)) == (0, "", 2), result
assert os.path.islink("past")
write_capture("north.cap", [beacon(570, SAFE)])
assert "still safe since 2027-01-07T00:00:10Z" in run("preview north.cap --history gone/past").stdout

# A sent log that's such a link stops the mail, but not the recording.
os.symlink("away/team.log", "away.log")
result = send_with("--history recorded --sent-log away.log")
assert result.returncode == 2 and "can't open the sent log" in result.stderr, result
assert os.path.getsize("recorded") > 0 and len(relay.mails) == 2
