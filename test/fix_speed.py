#!/usr/bin/env python3
"""Times f and F on a real terminal, with 200 turbines, a third of them failing, and 50 spares."""
import fcntl
import json
import os
import pty
import signal
import struct
import termios
import time
from pathlib import Path

from boards import EASILY_FIXED, failing_farm

PROGRAM = os.environ["PROGRAM"]

signal.alarm(120)


def read_until(terminal, text):
    shown = b""
    while text not in shown:
        shown += os.read(terminal, 4096)


def start():
    pid, terminal = pty.fork()
    if pid == 0:
        fcntl.ioctl(0, termios.TIOCSWINSZ, struct.pack("4H", 24, 80, 0, 0))
        os.execve(PROGRAM, [PROGRAM, "farm.json"], {"TERM": "xterm"})
    read_until(terminal, b"quit")
    return pid, terminal


def seconds_for(key, answer):
    """Returns the processor time of a whole run, which a busy machine doesn't add to."""
    pid, terminal = start()
    os.write(terminal, key)
    read_until(terminal, answer)
    os.close(terminal)
    usage = os.wait4(pid, 0)[2]
    return usage.ru_utime + usage.ru_stime


for masses, swaps in [
    ([6000, 6000, 6100], 0),
    (EASILY_FIXED, 0),
    (EASILY_FIXED, 100),
    (EASILY_FIXED, 5000),
]:
    Path("farm.json").write_text(failing_farm(200, masses, swaps))
    rotor = seconds_for(b"f", b"cancel")
    farm = seconds_for(b"F", b"none")
    print(f"{masses}, {swaps} swaps: f {rotor:.2f} s, F {farm:.2f} s")
    assert rotor < 1 and farm < 10

# F takes far longer here, and closing the terminal meanwhile mustn't lose the move just before it.
Path("farm.json").write_text(failing_farm(1000, EASILY_FIXED, 5000))
pid, terminal = start()
os.write(terminal, b"rF")
time.sleep(3)
os.close(terminal)
os.waitpid(pid, 0)
with open("farm.json") as file:
    assert json.load(file)["blades"][0]["planned"] == "shop"
