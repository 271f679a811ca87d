#!/usr/bin/env python3
# Puts clients of the built server to sleep, by having Linux drop every packet that's sent to them.
# A scene can't show this, since its network drops a machine that's cut off whatever the socket's
# options are. After `stet build`, run it from the project's top, as `slow/sleep.py tmp/main`.
import contextlib
import ctypes
import socket
import struct
import subprocess
import sys
import tempfile
import time
from concurrent.futures import ThreadPoolExecutor

SO_ATTACH_FILTER, SO_DETACH_FILTER = 26, 27
DROP_ALL = ctypes.create_string_buffer(struct.pack("HBBI", 0x06, 0, 0, 0))  # BPF for `return 0`
OPENING = "open diesel-van 30 no-crank"


class Laptop:
    def __init__(self, port):
        self.socket = socket.create_connection(("127.0.0.1", port), timeout=180)
        self.lines = self.socket.makefile()

    def send(self, line):
        self.socket.sendall(f"{line}\n".encode())

    def reply(self):
        lines = []
        for line in self.lines:
            lines.append(line.strip())
            if line == "ok\n" or line.startswith("error "):
                return lines
        raise ConnectionError("the server hung up")

    def ask(self, line):
        self.send(line)
        return self.reply()

    def fall_asleep(self):
        program = struct.pack("HP", 1, ctypes.addressof(DROP_ALL))
        self.socket.setsockopt(socket.SOL_SOCKET, SO_ATTACH_FILTER, program)

    def wake_after(self, minutes):
        time.sleep(60 * minutes)
        self.socket.setsockopt(socket.SOL_SOCKET, SO_DETACH_FILTER, 0)


def repairs(port):
    return [line for line in Laptop(port).ask("priors diesel-van") if line.startswith("repairs ")]


def session_goes_on(port):
    laptop = Laptop(port)
    laptop.ask(OPENING)
    laptop.fall_asleep()
    laptop.wake_after(7)
    assert laptop.ask("result battery-load fail")[:4] == [
        "left 25",
        "next charging-voltage 5 0.229587",
        "fault battery 0.9095",
        "fault alternator 0.0628",
    ]
    assert laptop.ask("confirm battery") == ["confirmed diesel-van battery", "ok"]
    assert repairs(port) == ["repairs battery 1"]


def session_may_be_abandoned_meanwhile(port):
    laptop = Laptop(port)
    session = laptop.ask(OPENING)[0].split()[1]
    laptop.fall_asleep()
    assert Laptop(port).ask(f"abandon {session}") == ["abandoned", "ok"]
    laptop.wake_after(7)
    assert laptop.ask("confirm battery")[0].startswith("error abandoned ")
    assert repairs(port) == []


# To the server, this is the same as a reply that arrived but whose acknowledgment was lost. Linux
# would give up on it after about 16 minutes.
def session_outlasts_an_unacknowledged_reply(port):
    laptop = Laptop(port)
    laptop.ask(OPENING)
    laptop.socket.setsockopt(socket.IPPROTO_TCP, socket.TCP_USER_TIMEOUT, 3_600_000)  # its own side
    laptop.fall_asleep()
    laptop.send("result battery-load fail")
    laptop.wake_after(18)
    assert laptop.reply()[0] == "left 25"
    assert laptop.ask("confirm battery") == ["confirmed diesel-van battery", "ok"]


def no_session_lasts_9_minutes(port):
    laptop = Laptop(port)
    laptop.ask("catalog")
    laptop.fall_asleep()
    laptop.wake_after(9)
    assert laptop.ask(OPENING)[-1] == "ok"


def no_session_ends_within_11_minutes(port):
    laptop = Laptop(port)
    laptop.ask("catalog")
    laptop.fall_asleep()
    laptop.wake_after(11)
    with contextlib.suppress(ConnectionError):
        assert not laptop.ask(OPENING)


TRIALS = [
    session_goes_on,
    session_may_be_abandoned_meanwhile,
    session_outlasts_an_unacknowledged_reply,
    no_session_lasts_9_minutes,
    no_session_ends_within_11_minutes,
]


# Runs a trial on a server of its own, and returns whether it passed.
def passes(trial):
    with tempfile.TemporaryDirectory() as folder:
        options = ["--listen", "127.0.0.1:0", "--catalog", "example_catalog.json", "--data", folder]
        server = subprocess.Popen(
            [sys.argv[1], *options], stdout=subprocess.PIPE, stderr=subprocess.DEVNULL
        )
        try:
            trial(int(server.stdout.readline().split(b":")[-1]))
            return True
        except (AssertionError, OSError) as problem:
            print(f"{trial.__name__} failed: {problem!r}", flush=True)
            return False
        finally:
            server.terminate()
            server.wait()


with ThreadPoolExecutor(len(TRIALS)) as pool:
    sys.exit(0 if all(list(pool.map(passes, TRIALS))) else 1)
