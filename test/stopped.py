#!/usr/bin/env python3
"""Checks on real sockets that a subscriber that has stopped reading doesn't slow the others."""
import time

from harness import UNTURNED, Client, broker, default_hold

SIGHTING = f"p floor 5 0.123456789 0.123456789 0.123456789 {UNTURNED}"


def burst_during_a_hold(stopped_count, hold):
    """A sighting is held through a burst. Returns how long that took."""
    with broker(f"a burst with {stopped_count} stopped", hold):
        _stopped = [Client("floor") for _ in range(stopped_count)]
        device = Client()
        device.tell([f"see {SIGHTING}"] * 7000 + [f"move belt floor 0 0 0 0 {UNTURNED}"])
        readers = [Client("floor") for _ in range(31)]
        start = time.monotonic()
        device.tell(
            [f"see a belt 5000 0 0 0 {UNTURNED}"]
            + [f"see {SIGHTING}"] * 4000
            + [f"move belt floor 10000 1 0 0 {UNTURNED}"]
        )
        elapsed = time.monotonic() - start
        expected = [f"seen {7002 + i} {SIGHTING}".split() for i in range(4000)]
        expected.append(f"seen 7001 a belt 5000 0.5 0 0 {UNTURNED}".split())
        for reader in readers:
            answers = reader.read(4001)
            assert answers == expected, [words for words in answers if words[0] != "seen"]
        return elapsed


burst_during_a_hold(1, default_hold(burst_during_a_hold(0, "10m")))
