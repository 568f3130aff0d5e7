#!/usr/bin/env python3
"""Checks that naming the history through a link changes nothing, whatever is or isn't behind it."""
import itertools
import os
import tempfile

from beacons import NOMINAL, SAFE, beacon, write_capture
from fake_relay import Relay
from program import run, send

relay = Relay("off")
top = os.getcwd()

# Each has the exit code of a `send` that names it plainly, and how many mails that sends.
PLACES = {
    "disk/new": (0, 2),
    "disk/empty": (0, 2),
    "gone/past": (1, 2),
    "gone/deeper/past": (1, 2),
    "disk/gone/past": (1, 2),
    "disk/notes": (2, 0),
    "disk/notes/past": (2, 0),
    "disk": (2, 0),
    "north.cap": (2, 0),
    "sent-mail.log": (2, 0),
}


def link(target, name):
    os.symlink(target, name)
    return name


def through_folder(place):
    folder, name = os.path.split(place)
    return f"{link(folder or '.', 'mount')}/{name}"


WAYS = {
    "relative": lambda place: link(place, "past"),
    "absolute": lambda place: link(os.path.abspath(place), "past"),
    "chained": lambda place: link(link(place, "hop"), "past"),
    "from another folder": lambda place: link(f"../{place}", "links/past"),
    "to its folder": through_folder,
    "to a link to its folder": lambda place: link(through_folder(place), "past"),
}


def contents():
    """Returns the files and the links that there are."""
    paths = [f"{at}/{name}" for at, folders, files in os.walk(".") for name in folders + files]
    links = {path: os.readlink(path) for path in paths if os.path.islink(path)}
    files = [path for path in paths if path not in links and os.path.isfile(path)]
    return {path: open(path, "rb").read() for path in files}, links


def outcome(place, way):
    os.chdir(tempfile.mkdtemp(dir=top))
    os.mkdir("disk")
    os.mkdir("links")
    write_capture("north.cap", [beacon(0, NOMINAL), beacon(1, SAFE)])
    write_capture("disk/empty", [])
    write_capture("disk/notes", [b"Pass 412: nothing heard\n"])
    name = way(place)
    _, links = contents()
    relay.mails.clear()
    previewing = run(f"preview north.cap --history {name}")
    sending = send(relay, f"--history {name}", without=["--sent-log"])
    files, links_after = contents()
    assert links_after == links
    printed = [
        (result.returncode, result.stdout, result.stderr.replace(f'"{name}"', f'"{place}"'))
        for result in [previewing, sending]
    ]
    return sending.returncode, len(relay.mails), printed, files


for (place, expected), (kind, way) in itertools.product(PLACES.items(), WAYS.items()):
    plain = outcome(place, lambda place: place)
    assert plain[:2] == expected, (place, plain)
    assert (linked := outcome(place, way)) == plain, (place, kind, linked[:3], plain[:3])
