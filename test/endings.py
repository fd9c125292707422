#!/usr/bin/env python3
"""Ends connections on real sockets, where a broker that closes too soon resets its client."""
import time

from harness import UNTURNED, Client, broker

SIGHTING = f"p floor 5 0.123456789 0.123456789 0.123456789 {UNTURNED}"
LOST = "lost 1 bolt belt 5 unlinked belt floor\n"


def fall_behind(count):
    """Returns a camera, and an arm that has a question held and `count` sightings to read."""
    camera = Client()
    camera.tell([f"ride bolt belt belt 0 1 0 0 {UNTURNED}"])
    arm = Client("floor")
    assert arm.ask(["where bolt 5"]) == [["ok", "1"]]
    camera.tell([f"see {SIGHTING}"] * count)
    return camera, arm


def seen(count):
    return [f"seen {i + 2} {SIGHTING}\n" for i in range(count)]


def line_after_a_bad_one():
    with broker("a line after a bad one", hold="10m"):
        camera, arm = fall_behind(3000)
        arm.socket.sendall(b"where bolt soon\n")
        time.sleep(3)
        arm.socket.sendall(f"fix cam floor 0 0 0 0 {UNTURNED}\n".encode())
        assert list(arm.lines) == seen(3000) + [LOST, "bye bad_time\n"]
        assert camera.ask(["unlink cam"]) == [["error", "no_link"]]


def line_after_a_cut_off():
    """The arm asks after each 2,500 lines, and near the end it waits 3 s before it asks."""
    with broker("a line after a cut-off", hold="10m"):
        _, arm = fall_behind(20_000)
        lines = []
        for line in arm.lines:
            lines.append(line)
            if len(lines) % 2500 == 0:
                time.sleep(3 if len(lines) > 10_000 else 0)
                arm.socket.sendall(b"where bolt 5\n")
        assert len(lines) > 10_000 and lines == seen(len(lines) - 2) + [LOST, "bye too_slow\n"]


line_after_a_bad_one()
line_after_a_cut_off()
