"""Starts the built broker for the scripts in this folder, and talks to it on real sockets."""
import os
import socket
import subprocess
import time
from concurrent.futures import ThreadPoolExecutor
from contextlib import contextmanager

PORT = int(os.environ["PORT"])
UNTURNED = "0 0 0 1"
SIGHTING = f"p floor 5 0.123456789 0.123456789 0.123456789 {UNTURNED}"
pool = ThreadPoolExecutor(max_workers=8)


def chain_frame(i, size=0):
    """The name of a chain's frame, padded to `size` bytes. Its base is f0."""
    return f"f{i}".rjust(size, "f")


def move(i, now, size=0):
    """A sample of a chain's link, which puts frame i one unit along from the frame before it."""
    return f"move {chain_frame(i, size)} {chain_frame(i - 1, size)} {now} 1 0 0 {UNTURNED}"


@contextmanager
def broker(title, hold):
    command = [os.environ["PROGRAM"], "--listen", f"127.0.0.1:{PORT}", "--hold", hold]
    process = subprocess.Popen(command, stdout=subprocess.PIPE)
    try:
        assert process.stdout.readline().startswith(b"listening on")
        start = time.monotonic()
        yield process
        print(f"{title}: {time.monotonic() - start:.1f} s")
        process.terminate()
        assert process.wait(10) == 0
    finally:
        process.kill()


def cpu_time(process):
    """The seconds that the broker has computed for, which other programs' load hardly changes."""
    with open(f"/proc/{process.pid}/stat") as stat:
        user, system = stat.read().rpartition(")")[2].split()[11:13]
    return (int(user) + int(system)) / os.sysconf("SC_CLK_TCK")


def default_hold(usual_time):
    """That's 250 ms, unless this machine needs over a quarter of it for the work at its easiest."""
    return f"{max(250, round(4000 * usual_time))}ms"


class Client:
    def __init__(self, frame=None):
        self.socket = socket.create_connection(("127.0.0.1", PORT), timeout=60)
        self.lines = self.socket.makefile()
        if frame:
            assert self.ask([f"subscribe {frame}"]) == [["ok"]]

    def read(self, count):
        return [self.lines.readline().split() for _ in range(count)]

    def ask(self, lines):
        """Sends lines without waiting for each reply, and returns the replies."""
        sending = pool.submit(self.socket.sendall, "".join(f"{line}\n" for line in lines).encode())
        replies = self.read(len(lines))
        sending.result()
        return replies

    def tell(self, lines):
        for reply in self.ask(lines):
            assert reply[0] == "ok", reply

    def close(self):
        self.lines.close()
        self.socket.close()
