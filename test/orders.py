#!/usr/bin/env python3
"""Checks on the built broker that the order in which links report never stalls it."""
import random
import socket
import time

from harness import UNTURNED, Client, broker, cpu_time, default_hold


def move(i, now):
    return f"move f{i} f{i - 1} {now} 1 0 0 {UNTURNED}"


def chain_of_sightings(length, order, hold):
    """32 subscribers each hold 512 sightings until a chain reports. Returns how long that took."""
    links = range(1, length + 1)
    with broker(f"sightings on {length} links", hold):
        robot = Client()
        robot.tell([move(i, 0) for i in links])
        arms = [Client("f0") for _ in range(32)]
        start = time.monotonic()
        robot.tell([f"see p f{length} {5000 + i} 0 0 0 {UNTURNED}" for i in range(512)])
        robot.tell([move(i, 10_000) for i in order(links)])
        elapsed = time.monotonic() - start
        expected = [
            f"seen {i + 1} p f{length} {5000 + i} {length} 0 0 {UNTURNED}".split()
            for i in range(512)
        ]
        for arm in arms:
            answers = arm.read(512)
            assert answers == expected, answers[0]
        return elapsed


def chain_of_rides(order):
    links = range(1, 257)
    with broker("rides on 256 links", hold="10m") as process:
        robot = Client()
        robot.tell([move(i, 0) for i in links])
        robot.tell([f"ride p{i} f0 f256 {5000 + i} 0 0 0 {UNTURNED}" for i in range(4096)])
        start = cpu_time(process)
        robot.tell([move(i, 10_000) for i in order(links)])
        work = cpu_time(process) - start
        arm = Client("f0")
        assert arm.ask(["where p0 10000"]) == [["ok", "1"]]
        assert arm.read(1) == [f"found 1 p0 f0 10000 256 0 0 {UNTURNED}".split()]
        return work


def half_close_partway():
    with broker("a half-close partway down a chain", hold="10m"):
        robot, arm = Client(), Client("f0")
        robot.tell([move(i, 0) for i in [1, 2, 3]])
        robot.tell([f"see p f3 5000 0 0 0 {UNTURNED}", move(3, 10_000)])
        arm.socket.shutdown(socket.SHUT_WR)
        assert list(arm.lines) == ["missing 1 p f3 5000 late f2 f1\n"]


def shuffled(items):
    return random.Random(1).sample(items, len(items))


def long_chains():
    chain_of_sightings(32, reversed, default_hold(chain_of_sightings(32, list, "10m")))
    usual = chain_of_sightings(256, list, "10m")
    for order in [reversed, shuffled]:
        assert chain_of_sightings(256, order, "10m") < 10 * usual, order
    assert chain_of_rides(reversed) < 10 * chain_of_rides(list)


half_close_partway()
long_chains()
