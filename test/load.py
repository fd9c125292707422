#!/usr/bin/env python3
"""Runs the built broker on real sockets: bad starts, a cell, bursts, a half-close, every limit."""
import math
import os
import signal
import socket
import subprocess
import time
from itertools import product

from harness import PORT, UNTURNED, Client, broker, chain_frame, move, pool

LONGEST_NAME = 64
FRAMES = [chain_frame(i, LONGEST_NAME) for i in range(257)]


def failing_to_start():
    """A bad option exits with 2, and a port that's taken with 1."""
    listen = ["--listen", f"127.0.0.1:{PORT}"]

    def run(options):
        return subprocess.run([os.environ["PROGRAM"], *options], capture_output=True, timeout=10)

    assert run([]).returncode == 2
    for option, value in product(["--hold", "--max-gap"], ["-1s", "soon"]):
        ended = run([*listen, option, value])
        assert ended.returncode == 2, ended
        assert f"{option} has to be a length".encode() in ended.stderr, ended
    with broker("a port that's taken", hold="10m"):
        assert run(listen).returncode == 1


def working_cell():
    """Three arms swing at their own speeds, each on its own connection, as a camera watches."""
    speeds = [0.5, -1.0, 2.0]  # radians a second
    times = range(137, 3_000_000, 10_000)

    def swing(i):
        device = Client()
        device.tell([f"fix gripper{i} arm{i} 0 0.8 0 0 {UNTURNED}"])
        for now in range(0, 3_001_000, 1000):
            half = speeds[i] * now / 2e6
            device.tell([f"move arm{i} floor {now} {i} 2 0 0 0 {math.sin(half)} {math.cos(half)}"])

    with broker("a working cell", hold="60s"):
        grippers = [Client(f"gripper{i}") for i in range(3)]
        camera = Client()
        camera.tell(["fix camera floor 0 0 0 2 1 0 0 0"])  # It looks straight down.
        arms = [pool.submit(swing, i) for i in range(3)]
        for now in times:
            camera.tell([f"see part camera {now} {now / 1e7} 0.25 1.5 {UNTURNED}"])
        for i, gripper in enumerate(grippers):
            arms[i].result()
            answers = sorted(gripper.read(len(times)), key=lambda words: int(words[1]))
            for number, (now, words) in enumerate(zip(times, answers), 1):
                assert words[:5] == ["seen", str(number), "part", "camera", str(now)], words
                angle, x, y = speeds[i] * now / 1e6, now / 1e7 - i, -0.25 - 2
                cos, sin = math.cos(angle), math.sin(angle)
                expected = (x * cos + y * sin - 0.8, y * cos - x * sin, 0.5)
                assert math.dist(expected, [float(word) for word in words[5:8]]) < 1e-8, words


def burst():
    """A subscriber that reads keeps up with a flood, beside two that don't and are cut off."""
    count = 200_000
    batch = 10_000  # as far as a subscriber may fall behind
    label = "p" * 64

    def answer(number):
        return f"seen {number} {label} arm 5 1 2 3 {UNTURNED}".split()

    with broker("a burst", hold="250ms"):
        reader, stalled, leaving, camera = Client("arm"), Client("arm"), Client("arm"), Client()
        for first in range(1, count, batch):
            reading = pool.submit(reader.read, batch)
            camera.tell([f"see {label} arm 5 1 2 3 {UNTURNED}"] * batch)
            assert reading.result() == [answer(first + i) for i in range(batch)]
        leaving.socket.shutdown(socket.SHUT_WR)
        for subscriber in [stalled, leaving]:
            *answers, goodbye = [line.split() for line in subscriber.lines]
            assert goodbye == ["bye", "too_slow"], goodbye
            assert answers == [answer(i + 1) for i in range(len(answers))]


def crowd(camera_count, arm_count, frame, command="see p"):
    """Cameras that all send at once don't get a subscriber cut off before it has had a turn."""
    count = 12_800  # The answers beyond 10,000 fit in a socket, however slowly this script reads.
    answer = {
        "arm": f"seen {{}} p arm 5 0 0 0 {UNTURNED}",
        "belt": "missing {} p belt 5 late belt arm",
    }[frame]

    with broker(f"a crowd of {camera_count}", hold="250ms") as process:
        arms = [Client("arm") for _ in range(arm_count)]
        cameras = [Client() for _ in range(camera_count)]
        for camera in cameras:
            camera.tell([f"move belt arm 0 0 0 0 {UNTURNED}"])

        lines = f"{command} {frame} 5 0 0 0 {UNTURNED}\n".encode() * (count // camera_count)
        process.send_signal(signal.SIGSTOP)  # It then finds all the cameras' lines at once.
        for camera in cameras:
            camera.socket.sendall(lines)
        process.send_signal(signal.SIGCONT)

        for arm in arms:
            answers = [" ".join(words) for words in arm.read(count)]
            assert "bye too_slow" not in answers, (camera_count, arm_count, frame)
            assert sorted(answers) == sorted(answer.format(i + 1) for i in range(count))


def half_close():
    """A subscriber that closes its sending side is answered first. Scenes can't close one side."""
    with broker("a half-close", hold="10m"):
        camera = Client()
        for number, unfinished_line in enumerate([b"", b"unli"], 1):
            arm = Client("arm")
            camera.tell([f"see part floor 5 0 0 0 {UNTURNED}"])
            arm.socket.sendall(unfinished_line)
            arm.socket.shutdown(socket.SHUT_WR)
            assert list(arm.lines) == [f"missing {number} part floor 5 unlinked floor arm\n"]

        # Here the end of the input arrives along with the commands, as it does from a pipe.
        piped = Client()
        sightings = "".join(f"see part {frame} 5 0 0 0 {UNTURNED}\n" for frame in ["floor", "arm"])
        piped.socket.sendall(f"subscribe arm\n{sightings}".encode())
        piped.socket.shutdown(socket.SHUT_WR)
        assert piped.lines.read().splitlines() == [
            "ok",
            "ok 3",
            "ok 4",
            f"seen 4 part arm 5 0 0 0 {UNTURNED}",
            "missing 3 part floor 5 unlinked floor arm",
        ]


def fill_the_longest_chain():
    """Returns a robot whose links each have 4,096 samples. All but the first reach 9000."""
    robot = Client()
    for i in range(1, 257):
        robot.tell([move(i, 2 * n, LONGEST_NAME) for n in range(4096)])
    robot.tell([move(i, 9000, LONGEST_NAME) for i in range(2, 257)])
    return robot


def every_limit():
    """One sample releases the most sightings, for the most subscribers, along the longest path."""
    with broker("every limit", hold="10m"):
        robot = fill_the_longest_chain()
        subscribers = [Client(FRAMES[0]) for _ in range(32)]
        robot.tell([f"see part {FRAMES[256]} 8999 0 0 0 {UNTURNED}"] * 512)
        start = time.monotonic()
        robot.tell([move(1, 9000, LONGEST_NAME)])
        print(f"the release: {time.monotonic() - start:.1f} s")
        expected = [
            f"seen {i + 1} part {FRAMES[256]} 8999 256 0 0 {UNTURNED}".split() for i in range(512)
        ]
        for subscriber in subscribers:
            assert subscriber.read(512) == expected

        # These are held for the link nearest to them, and the gap opens in the farthest.
        robot.tell([f"see part {FRAMES[256]} 9001 0 0 0 {UNTURNED}"] * 512)
        start = time.monotonic()
        robot.tell([move(1, 109_001, LONGEST_NAME)])
        print(f"the gap: {time.monotonic() - start:.1f} s")
        expected = [
            f"missing {i + 513} part {FRAMES[256]} 9001 gap {FRAMES[1]} {FRAMES[0]}".split()
            for i in range(512)
        ]
        for subscriber in subscribers:
            assert subscriber.read(512) == expected


def every_limit_on_parts(by_maxgap):
    """One line settles the most rides and answers the most questions, all on the longest path."""
    labels = [str(i).rjust(LONGEST_NAME, "p") for i in range(4097)]

    if by_maxgap:
        release = f"maxgap {FRAMES[2]} 809"  # Its last two samples are 810 µs apart.
        kind, ending = "lost", f"unplaced gap {FRAMES[2]} {FRAMES[1]}"
    else:
        release = move(1, 9000, LONGEST_NAME)
        kind, ending = "found", f"7 0 0 {UNTURNED}"

    with broker("every limit on parts", hold="10m"):
        robot = fill_the_longest_chain()
        robot.tell([f"ride {it} {FRAMES[256]} {FRAMES[0]} 8998 7 0 0 {UNTURNED}" for it in labels])
        assert robot.ask([f"forget {labels[0]}"]) == [["error", "no_part"]]
        arms = [Client(FRAMES[0]) for _ in range(32)]
        for arm in arms:
            arm.tell([f"where {label} 8999" for label in labels[1:513]])
        start = time.monotonic()
        robot.tell([release])
        print(f"the release of parts, {kind}: {time.monotonic() - start:.1f} s")
        expected = [
            f"{kind} {i} {labels[i]} {FRAMES[256]} 8999 {ending}".split() for i in range(1, 513)
        ]
        for arm in arms:
            assert arm.read(512) == expected


failing_to_start()
working_cell()
burst()
for shape in product([8, 16, 32, 64, 128], [1, 3], ["arm", "belt"]):
    crowd(*shape)
crowd(64, 3, "arm", command="ride p belt")
half_close()
every_limit()
every_limit_on_parts(by_maxgap=False)
every_limit_on_parts(by_maxgap=True)
