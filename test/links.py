#!/usr/bin/env python3
"""Tries the history and the sent log through links, whatever is or isn't behind them."""
import itertools
import os
import tempfile

from beacons import NOMINAL, SAFE, beacon, write_capture
from fake_relay import Relay
from program import ANN, expect_failure, run, send

relay = Relay("off")
write_capture("north.cap", [beacon(1, NOMINAL), beacon(2, SAFE)])


def send_with_files(options):
    return send(relay, options, without=["--sent-log"])


def expect_clash(options):
    expect_failure(send_with_files(options), 2, "beacon-mail: the history can't be the sent log\n")
    assert relay.mails == []


# A link can't make the sent log the history, whether or not the file is there yet.
os.symlink("team.log", "link")
expect_clash("--history link --sent-log team.log")
expect_clash("--history team.log --sent-log link")
assert not os.path.exists("team.log")
open("team.log", "w").close()
os.link("team.log", "twin")
for name in ["link", "twin"]:
    expect_clash(f"--history {name} --sent-log team.log")
assert os.path.getsize("team.log") == 0

# A history may be behind a link, which stays one.
os.mkdir("store")
os.symlink("store/past", "past")
for _ in range(2):
    result = send_with_files("--history past")
    assert (result.returncode, result.stderr) == (0, ""), result
assert os.path.islink("past") and os.listdir("store") == ["past"]
write_capture("north.cap", [beacon(570, SAFE)])
assert "still safe since 2027-01-07T00:00:20Z" in run("preview north.cap --history past").stdout

# A link into a missing folder holds up no mail either, and works once the folder is there.
relay = Relay("off")
write_capture("north.cap", [beacon(0, NOMINAL), beacon(1, SAFE)])
os.remove("past")
os.symlink("gone/past", "past")
result = send_with_files("--history past --sent-log new.log")
assert result.returncode == 1 and "Run it again" in result.stderr, result
assert [subject[:9] for subject in relay.inbox(ANN)] == ["SAFE MODE", "Pass dige"], relay.mails
assert os.readlink("past") == "gone/past" and not os.path.exists("gone")
os.mkdir("gone")
result = send_with_files("--history past --sent-log new.log")
assert (result.returncode, result.stderr, len(relay.mails)) == (0, "", 2), result
assert os.path.islink("past")
write_capture("north.cap", [beacon(570, SAFE)])
result = run("preview north.cap --history gone/past")
assert "still safe since 2027-01-07T00:00:10Z" in result.stdout, result

# A sent log that's such a link stops the mail, but not the recording.
os.symlink("away/team.log", "away.log")
result = send_with_files("--history recorded --sent-log away.log")
assert result.returncode == 2 and "can't open the sent log" in result.stderr, result
assert os.path.getsize("recorded") > 0 and len(relay.mails) == 2

# Naming the history through a link changes nothing, for any kind of place and any kind of link.
top = os.getcwd()

# Each place has the exit code of a `send` that names it plainly, and how many mails that sends.
PLACES = {
    "disk/new": (0, 2),
    "disk/empty": (0, 2),
    "gone/past": (1, 2),
    "gone/deeper/past": (1, 2),
    "disk/gone/past": (1, 2),
    "disk/notes": (2, 0),
    "disk/notes/past": (2, 0),
    "disk": (2, 0),
    "north.cap": (2, 0),
    "sent-mail.log": (2, 0),
}


def link(target, name):
    os.symlink(target, name)
    return name


def through_folder(place):
    folder, name = os.path.split(place)
    return f"{link(folder or '.', 'mount')}/{name}"


WAYS = {
    "relative": lambda place: link(place, "past"),
    "absolute": lambda place: link(os.path.abspath(place), "past"),
    "chained": lambda place: link(link(place, "hop"), "past"),
    "from another folder": lambda place: link(f"../{place}", "links/past"),
    "to its folder": through_folder,
    "to a link to its folder": lambda place: link(through_folder(place), "past"),
}


def contents():
    """Returns the files and the links that there are."""
    paths = [f"{at}/{name}" for at, folders, files in os.walk(".") for name in folders + files]
    links = {path: os.readlink(path) for path in paths if os.path.islink(path)}
    files = [path for path in paths if path not in links and os.path.isfile(path)]
    return {path: open(path, "rb").read() for path in files}, links


def outcome(place, way):
    os.chdir(tempfile.mkdtemp(dir=top))
    os.mkdir("disk")
    os.mkdir("links")
    write_capture("north.cap", [beacon(0, NOMINAL), beacon(1, SAFE)])
    write_capture("disk/empty", [])
    write_capture("disk/notes", [b"Pass 412: nothing heard\n"])
    name = way(place)
    _, links = contents()
    relay.mails.clear()
    previewing = run(f"preview north.cap --history {name}")
    sending = send_with_files(f"--history {name}")
    files, links_after = contents()
    assert links_after == links
    printed = [
        (result.returncode, result.stdout, result.stderr.replace(f'"{name}"', f'"{place}"'))
        for result in [previewing, sending]
    ]
    return sending.returncode, len(relay.mails), printed, files


for (place, expected), (kind, way) in itertools.product(PLACES.items(), WAYS.items()):
    plain = outcome(place, lambda place: place)
    assert plain[:2] == expected, (place, plain)
    assert (linked := outcome(place, way)) == plain, (place, kind, linked[:3], plain[:3])
