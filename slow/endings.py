#!/usr/bin/env python3
"""Checks README.md's limits on slow readers in real time, which takes about six minutes.

Run it as: stet build && PROGRAM=tmp/main PORT=9000 slow/endings.py
"""
import pathlib
import sys
import time
from concurrent.futures import ThreadPoolExecutor

sys.path.append(str(pathlib.Path(__file__).parent.parent / "test"))
from harness import SIGHTING, Client, broker

SLOWEST = 100  # lines a second, which is about 7 KB


def read_slowly(arm, last_line, pace, count, reason):
    """Reads `pace` lines a second, and sends a line every 3 s."""
    arm.socket.sendall(last_line)
    lines = []
    for line in arm.lines:
        lines.append(line)
        if len(lines) % pace == 0:
            time.sleep(1)
        if len(lines) % (3 * pace) == 0:
            arm.socket.sendall(b"unlink cam\n")
    count = count or len(lines) - 1
    first = int(lines[0].split()[1])
    assert lines == [f"seen {first + i} {SIGHTING}\n" for i in range(count)] + [f"bye {reason}\n"]


def stall_in_a_line(arm):
    arm.socket.sendall(b"unli")
    time.sleep(65)
    read_slowly(arm, b"nk cam\n", 500, 3000, "idle")


def never_close(pause):
    """It's dropped five minutes after its goodbye, which it learns when a write fails."""
    client = Client()
    assert client.ask(["wave"]) == [["bye", "bad_command"]]
    start = time.monotonic()
    try:
        while time.monotonic() < start + 360:
            time.sleep(pause)
            client.socket.sendall(b"wave\n")
            time.sleep(0.1)
            client.socket.sendall(b"wave\n")
    except ConnectionError:
        assert time.monotonic() > start + 300
    else:
        raise AssertionError("it was never dropped")


with broker("slow readers", hold="10m"), ThreadPoolExecutor(max_workers=8) as threads:
    camera, quick, slow = Client(), Client("floor"), Client("floor")
    camera.tell([f"see {SIGHTING}"] * 11_000)
    mistaken = Client("floor")
    camera.tell([f"see {SIGHTING}"] * 6000)
    stalled = Client("floor")
    camera.tell([f"see {SIGHTING}"] * 3000)
    for check in [
        threads.submit(read_slowly, quick, b"", 500, None, "too_slow"),
        threads.submit(read_slowly, slow, b"", SLOWEST, None, "too_slow"),
        threads.submit(read_slowly, mistaken, b"wave\n", SLOWEST, 9000, "bad_command"),
        threads.submit(stall_in_a_line, stalled),
        threads.submit(never_close, 1),
        threads.submit(never_close, 160),
    ]:
        check.result()
