"""Streams whose reader has paused or gone."""
import contextlib
import os
import socket
import tty


def socket_pair():
    reader, writer = socket.socketpair()
    writer.setsockopt(socket.SOL_SOCKET, socket.SO_SNDBUF, 4096)
    return reader.detach(), writer.detach()


def terminal():
    reader, writer = os.openpty()
    tty.setraw(writer)
    return reader, writer


# Each returns the end to read and the end to write.
KINDS = [os.pipe, socket_pair, terminal]


def read_to_end(reader):
    shown = b""
    with contextlib.suppress(OSError):  # That's how a terminal ends.
        while piece := os.read(reader, 65536):
            shown += piece
    os.close(reader)
    return shown


def fill(writer):
    """Writes dots until there's no room, and returns how many."""
    size = 0
    os.set_blocking(writer, False)
    with contextlib.suppress(BlockingIOError):
        while True:
            size += os.write(writer, b"." * 512)
    os.set_blocking(writer, True)
    return size


def full_pipe():
    """Returns its two ends, and how many bytes it holds."""
    reader, writer = os.pipe()
    return open(reader, "rb"), writer, fill(writer)


def closed_pipe():
    """Returns the end to write of a pipe that nobody can read."""
    reader, writer = os.pipe()
    os.close(reader)
    return writer
