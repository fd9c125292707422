#!/usr/bin/env python3
"""Checks on real sockets that a subscriber that has stopped reading doesn't slow the others."""
import socket
import time
from itertools import product

from harness import SIGHTING, UNTURNED, Client, broker, cpu_time, default_hold


def burst_during_a_hold(stopped_count, hold):
    """A sighting is held through a burst. Returns how long that took."""
    with broker(f"a burst with {stopped_count} stopped", hold):
        _stopped = [Client("floor") for _ in range(stopped_count)]
        device = Client()
        device.tell([f"see {SIGHTING}"] * 7000 + [f"move belt floor 0 0 0 0 {UNTURNED}"])
        readers = [Client("floor") for _ in range(31)]
        start = time.monotonic()
        device.tell(
            [f"see a belt 5000 0 0 0 {UNTURNED}"]
            + [f"see {SIGHTING}"] * 4000
            + [f"move belt floor 10000 1 0 0 {UNTURNED}"]
        )
        elapsed = time.monotonic() - start
        expected = [f"seen {7002 + i} {SIGHTING}".split() for i in range(4000)]
        expected.append(f"seen 7001 a belt 5000 0.5 0 0 {UNTURNED}".split())
        for reader in readers:
            answers = reader.read(4001)
            assert answers == expected, [words for words in answers if words[0] != "seen"]
        return elapsed


# How many have stopped, how many sightings they're behind, and what each did last. A socket holds
# about 6,000 answers, so they stall during the burst, have stalled, or have been cut off.
STOPS = [
    (1, 3000, None),
    (1, 7000, None),
    (8, 7000, None),
    (1, 20_000, None),
    (1, 7000, lambda arm: arm.socket.sendall(b"wave\n")),
    (1, 7000, lambda arm: arm.socket.shutdown(socket.SHUT_WR)),
]


def work_for_a_burst(command, camera_count, stopped_count=0, behind=0, last_act=None):
    """Returns the broker's time for a burst to 32 subscribers, of which some may have stopped."""
    with broker(f"{camera_count} send {command}, {stopped_count} stopped", "10m") as process:
        stopped = [Client("floor") for _ in range(stopped_count)]
        cameras = [Client() for _ in range(camera_count)]
        cameras[0].tell([f"see {SIGHTING}"] * behind)
        for arm in stopped if last_act else []:
            last_act(arm)
        readers = [Client("floor") for _ in range(32 - stopped_count)]
        line = {"see": f"see {SIGHTING}", "ride": f"ride p floor {SIGHTING[2:]}"}[command]
        start = cpu_time(process)
        for camera in cameras:
            camera.socket.sendall(f"{line}\n".encode() * (5000 // camera_count))
        expected = "".join(f"seen {behind + i + 1} {SIGHTING}\n" for i in range(5000))
        for reader in readers:
            assert reader.lines.read(len(expected)) == expected
        work = cpu_time(process) - start
        for arm in stopped:
            arm.close()  # The shutdown would wait for it.
        return work


def any_stop():
    """However a subscriber stops, a burst is about as much work as if it had gone on reading."""
    for shape in product(["see", "ride"], [1, 4]):
        usual = work_for_a_burst(*shape)
        for stop in STOPS:
            work = work_for_a_burst(*shape, *stop)
            assert work < 2 * usual + 0.05, (shape, stop, usual, work)


burst_during_a_hold(1, default_hold(burst_during_a_hold(0, "10m")))
any_stop()
