#!/usr/bin/env python3
"""Checks on the built broker that the order in which links report never stalls it."""
import random
import socket
import time
from itertools import product

from harness import UNTURNED, Client, broker, cpu_time, default_hold, move


def chain_of_sightings(length, order, hold):
    """32 subscribers each hold 512 sightings until a chain reports. Returns how long that took."""
    links = range(1, length + 1)
    with broker(f"sightings on {length} links", hold):
        robot = Client()
        robot.tell([move(i, 0) for i in links])
        arms = [Client("f0") for _ in range(32)]
        start = time.monotonic()
        robot.tell([f"see p f{length} {5000 + i} 0 0 0 {UNTURNED}" for i in range(512)])
        robot.tell([move(i, 10_000) for i in order(links)])
        elapsed = time.monotonic() - start
        expected = [
            f"seen {i + 1} p f{length} {5000 + i} {length} 0 0 {UNTURNED}".split()
            for i in range(512)
        ]
        for arm in arms:
            answers = arm.read(512)
            assert answers == expected, answers[0]
        return elapsed


def chain_of_rides(order):
    links = range(1, 257)
    with broker("rides on 256 links", hold="10m") as process:
        robot = Client()
        robot.tell([move(i, 0) for i in links])
        robot.tell([f"ride p{i} f0 f256 {5000 + i} 0 0 0 {UNTURNED}" for i in range(4096)])
        start = cpu_time(process)
        robot.tell([move(i, 10_000) for i in order(links)])
        work = cpu_time(process) - start
        arm = Client("f0")
        assert arm.ask(["where p0 10000"]) == [["ok", "1"]]
        assert arm.read(1) == [f"found 1 p0 f0 10000 256 0 0 {UNTURNED}".split()]
        return work


def half_close_partway():
    with broker("a half-close partway down a chain", hold="10m"):
        robot, arm = Client(), Client("f0")
        robot.tell([move(i, 0) for i in [1, 2, 3]])
        robot.tell([f"see p f3 5000 0 0 0 {UNTURNED}", move(3, 10_000)])
        arm.socket.shutdown(socket.SHUT_WR)
        assert list(arm.lines) == ["missing 1 p f3 5000 late f2 f1\n"]


def shuffled(items):
    return random.Random(1).sample(items, len(items))


def long_chains():
    chain_of_sightings(32, reversed, default_hold(chain_of_sightings(32, list, "10m")))
    usual = chain_of_sightings(256, list, "10m")
    for order in [reversed, shuffled]:
        assert chain_of_sightings(256, order, "10m") < 10 * usual, order
    assert chain_of_rides(reversed) < 10 * chain_of_rides(list)


def scene(name):
    """Returns the lines that set a cell up, and then one more sample for each of its links.

    Whatever waits between f0 and f128 at times from 5000 to 5511 is released by those samples.
    """
    path, beyond = range(1, 129), range(129, 257)
    first, second = [move(i, 0) for i in path], [move(i, 10_000) for i in path]

    def beside(i, now):
        return f"move f{i} f64 {now} 1 0 0 {UNTURNED}"

    def above(i, now):
        return f"move f{0 if i == 129 else i - 1} f{i} {now} 1 0 0 {UNTURNED}"

    if name == "late links":
        return first, second
    if name == "new links":
        return [], [f"fix f{i} f{i - 1} 0 1 0 0 {UNTURNED}" for i in path]
    if name == "new links beside":
        return first, second + [beside(i, 0) for i in beyond]
    if name == "new links above":
        return first, second + [above(i, 0) for i in beyond]
    if name == "old samples dropped beside":
        full = [beside(i, now) for i in beyond for now in [0, *range(6000, 10_095)]]
        return first + full, second + [beside(i, 20_000) for i in beyond]
    link = {"gaps beside": beside, "gaps above": above, "gaps below": move}[name]
    return first + [link(i, 0) for i in beyond], second + [link(i, 900_000) for i in beyond]


def work_for_an_order(name, kind, frame, viewer, order):
    """Has 4,096 requests wait, and returns the broker's time for the samples that release them."""
    setup, samples = scene(name)
    times = range(5000, 5512)
    origin = f"0 0 0 {UNTURNED}"
    pose = f"{int(frame[1:]) - int(viewer[1:])} 0 0 {UNTURNED}"
    with broker(f"{name}, {kind}", hold="10m") as process:
        robot = Client()
        robot.tell(setup)
        if kind == "questions":
            robot.tell([f"ride p{now} {frame} {frame} 0 {origin}" for now in times])
        elif kind != "sightings":
            robot.tell([f"ride p{now} {viewer} {frame} {now} {origin}" for now in times])
        if kind == "rides":
            robot.tell([f"ride q{i} {viewer} {frame} 5000 {origin}" for i in range(3584)])
        arms = [Client(viewer) for _ in range(1 if kind == "rides" else 8)]
        questions = [f"where p{now} {now}" for now in times]
        if kind == "sightings":
            robot.tell([f"see p{now} {frame} {now} {origin}" for now in times])
        elif kind != "rides":
            for arm in arms:
                arm.tell(questions)

        start = cpu_time(process)
        robot.tell(list(order(samples)))
        work = cpu_time(process) - start

        word = "seen" if kind == "sightings" else "found"
        source = frame if kind in ["sightings", "questions"] else viewer
        expected = [f"{word} {now - 4999} p{now} {source} {now} {pose}".split() for now in times]
        for arm in arms:
            if kind == "rides":
                answers = [arm.ask([line]) and arm.read(1)[0] for line in questions]
            else:
                answers = arm.read(512)
            assert answers == expected, answers[0]
        return work


def any_order():
    """Whatever waits, and whatever the samples do, no order is much more work than the easiest."""
    kinds = ["sightings", "rides", "questions", "questions behind rides"]
    ends = [("f128", "f0"), ("f0", "f128")]
    names = ["new links beside", "new links above", "gaps beside", "gaps above", "gaps below"]
    cases = [
        *product(["late links", "new links"], kinds, ends),
        *product(names, kinds, ends[:1]),
        ("old samples dropped beside", "sightings", ends[0]),
    ]
    for name, kind, (frame, viewer) in cases:
        orders = [list, reversed, shuffled]
        works = [work_for_an_order(name, kind, frame, viewer, order) for order in orders]
        assert max(works) < 6 * min(works) + 0.1, (name, kind, frame, works)


half_close_partway()
long_chains()
any_order()
