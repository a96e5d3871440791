"""Drives the built program on a real terminal, for the scripts beside this file."""
import fcntl
import json
import os
import pty
import select
import signal
import struct
import tempfile
import termios
import time
from pathlib import Path

PROGRAM = os.environ["PROGRAM"]
STOPS = [signal.SIGTERM, signal.SIGHUP, signal.SIGINT]
DOWN = b"\x1b[B"
RIGHT = b"\x1b[C"


def new_file(board):
    """Puts a board in farm.json, in a folder of its own."""
    file = Path(tempfile.mkdtemp(dir="."), "farm.json")
    file.write_text(board)
    return file


class Planner:
    """The program, open on that file. It runs in the file's folder, unless it's given another."""

    def __init__(self, file, working_folder=None):
        self.file = file
        self.theirs = None
        folder = working_folder or file.parent
        command = [PROGRAM, os.path.relpath(file, folder)]
        self.pid, self.terminal = pty.fork()
        if self.pid == 0:
            fcntl.ioctl(0, termios.TIOCSWINSZ, struct.pack("4H", 24, 80, 0, 0))
            for stop in STOPS:
                signal.signal(stop, signal.SIG_DFL)
            os.chdir(folder)
            os.execve(PROGRAM, command, {"TERM": "xterm"})
        self.read_until(b"quit")

    def read_until(self, text):
        shown = b""
        while text not in shown:
            shown += os.read(self.terminal, 4096)
        return shown

    def press(self, keys):
        os.write(self.terminal, keys)

    def press_and_wait_for_save(self, keys):
        before = self.file.read_text()
        self.press(keys)
        while self.file.read_text() == before:
            time.sleep(0.05)

    def send_signal(self, number):
        os.kill(self.pid, number)

    def close_terminal(self):
        os.close(self.terminal)

    def change_file_from_outside(self):
        self.theirs = self.file.read_text() + " "
        self.file.write_text(self.theirs)

    def make_unsaved_move(self):
        self.change_file_from_outside()
        self.press(b"r")
        self.read_until(b"NOT SAVED")

    def own_end(self):
        return open(os.open(f"/proc/{self.pid}/fd/0", os.O_RDWR | os.O_NOCTTY))

    def stall_output(self):
        with self.own_end() as end:
            termios.tcflow(end, termios.TCOOFF)

    def wait_until_keys_are_read(self):
        with self.own_end() as end:
            while select.select([end], [], [], 0)[0]:
                time.sleep(0.01)

    def has_kept_move(self):
        """Whether the first blade is bound for the shop in the file, or else in its only copy."""
        kept = Path(f"{self.file}.unsaved-1") if self.theirs else self.file
        return (
            set(self.file.parent.iterdir()) == {self.file, kept}
            and self.theirs in (None, self.file.read_text())
            and json.loads(kept.read_text())["blades"][0]["planned"] == "shop"
        )

    def exit_code(self):
        return os.waitstatus_to_exitcode(os.waitpid(self.pid, 0)[1])

    def processor_seconds(self):
        """Waits for it to end. A busy machine doesn't add to this time."""
        usage = os.wait4(self.pid, 0)[2]
        return usage.ru_utime + usage.ru_stime
