#!/usr/bin/env python3
"""Ends connections on real sockets, where a broker that closes too soon resets its client."""
import time
from concurrent.futures import ThreadPoolExecutor
from itertools import product

from harness import SIGHTING, UNTURNED, Client, broker

LOST = "lost 1 bolt belt 5 unlinked belt floor\n"
FIX = f"fix cam floor 0 0 0 0 {UNTURNED}\n".encode()
FLOOD = FIX * 1_000_000  # more than the sockets hold


def fall_behind(count):
    """Returns a camera, and an arm that has a question held and `count` sightings to read."""
    camera = Client()
    camera.tell([f"ride bolt belt belt 0 1 0 0 {UNTURNED}"])
    arm = Client("floor")
    assert arm.ask(["where bolt 5"]) == [["ok", "1"]]
    camera.tell([f"see {SIGHTING}"] * count)
    return camera, arm


def seen(count):
    return [f"seen {i + 2} {SIGHTING}\n" for i in range(count)]


def line_after_a_bad_one():
    with broker("a line after a bad one", hold="10m"):
        camera, arm = fall_behind(3000)
        arm.socket.sendall(b"where bolt soon\n")
        time.sleep(3)
        arm.socket.sendall(FIX)
        assert list(arm.lines) == seen(3000) + [LOST, "bye bad_time\n"]
        assert camera.ask(["unlink cam"]) == [["error", "no_link"]]


def line_after_a_cut_off():
    """The arm asks after each 2,500 lines, and near the end it waits 3 s before it asks."""
    with broker("a line after a cut-off", hold="10m"):
        _, arm = fall_behind(20_000)
        lines = []
        for line in arm.lines:
            lines.append(line)
            if len(lines) % 2500 == 0:
                time.sleep(3 if len(lines) > 10_000 else 0)
                arm.socket.sendall(b"where bolt 5\n")
        assert len(lines) > 10_000 and lines == seen(len(lines) - 2) + [LOST, "bye too_slow\n"]


def any_ending():
    """However it ended and whatever it sends, a client that reads for 10 s loses nothing."""
    endings = [  # how far behind it is, its last line, and its reason
        (20_000, b"", "too_slow"),
        (9000, b"wave\n", "bad_command"),
        (9000, b"x" * 1025 + b"\n", "too_long"),
        (3000, b"wave\n", "bad_command"),
        (3000, b"x" * 1025 + b"\n", "too_long"),
    ]
    habits = [(0.1, FIX), (3, FIX), (3, b"unli"), (3, b"\xff" * 2000 + b"\n"), (3, FLOOD)]

    def read_while_sending(arm, behind, last_line, reason, pause, late):
        arm.socket.sendall(last_line)
        lines = []
        sending = threads.submit(keep_sending, arm, pause, late)
        for line in arm.lines:
            lines.append(line)
            if len(lines) % (behind // 100) == 0:
                time.sleep(0.1)
        count = len(lines) - 1 if reason == "too_slow" else behind
        expected = [f"seen {20_001 - behind + i} {SIGHTING}\n" for i in range(count)]
        assert count >= min(behind, 10_000) and lines == expected + [f"bye {reason}\n"], lines[-1]
        sending.result()

    def keep_sending(arm, pause, late):
        for _ in range(round(9 / pause)):
            time.sleep(pause)
            arm.socket.sendall(late)

    with broker("any ending", hold="10m"), ThreadPoolExecutor(max_workers=64) as threads:
        camera, arms, left = Client(), [], 20_000
        for ending, habit in product(endings, habits):
            camera.tell([f"see {SIGHTING}"] * (left - ending[0]))
            left = ending[0]
            arms.append((Client("floor"), *ending, *habit))
        camera.tell([f"see {SIGHTING}"] * left)
        for reading in [threads.submit(read_while_sending, *arm) for arm in arms]:
            reading.result()
        assert camera.ask(["unlink cam"]) == [["error", "no_link"]]


def flood_between_reads(count, last_line, reason):
    """An arm with one thread can't read while it's stuck in a write, so that mustn't stick."""
    with broker(f"a flood before {reason}", hold="10m"):
        camera, arm = fall_behind(count)
        arm.socket.sendall(last_line + FLOOD)
        *answers, lost, goodbye = arm.lines
        assert len(answers) >= min(count, 10_000) and answers == seen(len(answers)), answers[-1]
        assert (lost, goodbye) == (LOST, f"bye {reason}\n")
        assert camera.ask(["unlink cam"]) == [["error", "no_link"]]


def shutdown_after_an_ending(count, seconds):
    """A client that never closes keeps no subscriber's place, and doesn't prolong a shutdown."""
    with broker(f"a shutdown with {count} unread", hold="10m") as process:
        _, arm = fall_behind(count)
        arm.socket.sendall(b"wave\n")
        time.sleep(0.5)
        others = [Client("floor") for _ in range(32)]
        process.terminate()
        assert process.wait(seconds) == 0
        assert list(arm.lines) == seen(count) + [LOST, "bye bad_command\n"]
        assert all(list(other.lines) == ["bye shutting_down\n"] for other in others)


line_after_a_bad_one()
line_after_a_cut_off()
any_ending()
flood_between_reads(20_000, b"", "too_slow")
flood_between_reads(3000, b"wave\n", "bad_command")
shutdown_after_an_ending(0, seconds=1.5)
shutdown_after_an_ending(3000, seconds=4)
