#!/usr/bin/env python3
"""Leaves an unsaved board on a real terminal and a real disk, outside the working folder."""
import fcntl
import json
import os
import pty
import shutil
import signal
import struct
import subprocess
import termios
import time
from pathlib import Path

PROGRAM = os.environ["PROGRAM"]
BLADE = {"serial": "S1", "blade_type": "LM37", "mass": 6000, "balance_point": 10}
ORIGINAL = json.dumps({"blades": [{**BLADE, "now": "yard", "planned": "yard"}]})

signal.alarm(60)


def read_until(terminal, text):
    shown = b""
    while text not in shown:
        shown += os.read(terminal, 4096)
    return shown


def start_and_save_a_move(farm):
    farm.parent.mkdir()
    farm.write_text(ORIGINAL)
    pid, terminal = pty.fork()
    if pid == 0:
        fcntl.ioctl(0, termios.TIOCSWINSZ, struct.pack("4H", 24, 80, 0, 0))
        os.chdir("elsewhere")
        os.execve(PROGRAM, [PROGRAM, f"../{farm}"], {"TERM": "xterm"})
    read_until(terminal, b"S1")
    os.write(terminal, b"\tr")
    while farm.read_text() == ORIGINAL:
        time.sleep(0.05)
    return pid, terminal


def exit_code(pid):
    return os.waitstatus_to_exitcode(os.waitpid(pid, 0)[1])


os.mkdir("elsewhere")

# The file is replaced, and the terminal is closed. A link or a folder takes a name too.
farm = Path("replaced/farm.json")
pid, terminal = start_and_save_a_move(farm)
farm.write_text(ORIGINAL)
os.symlink("nowhere", f"{farm}.unsaved-1")
os.mkdir(f"{farm}.unsaved-2")
read_until(terminal, b"NOT SAVED")
os.close(terminal)
assert exit_code(pid) == -signal.SIGHUP
assert farm.read_text() == ORIGINAL and len(os.listdir(farm.parent)) == 4
lifts = subprocess.check_output([PROGRAM, f"{farm}.unsaved-3", "--lifts"], text=True)
assert "Take S1 from the yard to the repair shop" in lifts, lifts

# The folder is deleted, so there's nowhere for a copy.
farm = Path("deleted/farm.json")
pid, terminal = start_and_save_a_move(farm)
shutil.rmtree(farm.parent)
os.write(terminal, b"q")
assert b'"planned": "shop"' in read_until(terminal, b"can't save the board")
assert exit_code(pid) == 1 and not farm.parent.exists()
