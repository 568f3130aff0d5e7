"""Builds frames from the documented layout, without the program's code."""
import struct
import zlib

NOMINAL, PAYLOAD, SAFE = 1, 2, 4
START_TIME = 1_799_280_000  # 2027-01-07T00:00:00Z


def beacon(counter, mode, flags=0, millivolts=7400, tenths=215, start=START_TIME):
    time = start + 10 * counter
    fields = struct.pack(">IIIBBHh", 0x1ACFFC1D, counter, time, mode, flags, millivolts, tenths)
    return fields + struct.pack(">I", zlib.crc32(fields))


def write_capture(name, frames):
    with open(name, "wb") as file:
        file.write(b"".join(frames))
