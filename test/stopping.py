#!/usr/bin/env python3
"""Stops the program at awkward moments, on a real terminal, and looks for the planner's work."""
import fcntl
import itertools
import json
import os
import pty
import random
import select
import signal
import struct
import tempfile
import termios
import time
from pathlib import Path

PROGRAM = os.environ["PROGRAM"]
EXAMPLE = (Path(__file__).parent.parent / "examples/farm.json").read_text()
STOPS = [signal.SIGTERM, signal.SIGHUP, signal.SIGINT]
DOWN = b"\x1b[B"

signal.alarm(300)


class Planner:
    """The program, open on a board in a folder of its own."""

    def __init__(self, board):
        self.file = Path(tempfile.mkdtemp(dir="."), "farm.json")
        self.file.write_text(board)
        self.theirs = None
        self.pid, self.terminal = pty.fork()
        if self.pid == 0:
            fcntl.ioctl(0, termios.TIOCSWINSZ, struct.pack("4H", 24, 80, 0, 0))
            for stop in STOPS:
                signal.signal(stop, signal.SIG_DFL)
            os.chdir(self.file.parent)
            os.execve(PROGRAM, [PROGRAM, "farm.json"], {"TERM": "xterm"})
        self.read_until(b"quit")

    def read_until(self, text):
        shown = b""
        while text not in shown:
            shown += os.read(self.terminal, 4096)
        return shown

    def press(self, keys):
        os.write(self.terminal, keys)

    def change_file_from_outside(self):
        self.theirs = self.file.read_text() + " "
        self.file.write_text(self.theirs)

    def make_unsaved_move(self):
        self.change_file_from_outside()
        self.press(b"r")
        self.read_until(b"NOT SAVED")

    def own_end(self):
        return open(os.open(f"/proc/{self.pid}/fd/0", os.O_RDWR | os.O_NOCTTY))

    def stall_output(self):
        with self.own_end() as end:
            termios.tcflow(end, termios.TCOOFF)

    def wait_until_keys_are_read(self):
        with self.own_end() as end:
            while select.select([end], [], [], 0)[0]:
                time.sleep(0.01)

    def has_kept_move(self):
        """Whether the first blade is bound for the shop in the file, or else in its only copy."""
        kept = Path(f"{self.file}.unsaved-1") if self.theirs else self.file
        return (
            set(self.file.parent.iterdir()) == {self.file, kept}
            and self.theirs in (None, self.file.read_text())
            and json.loads(kept.read_text())["blades"][0]["planned"] == "shop"
        )

    def exit_code(self):
        return os.waitstatus_to_exitcode(os.waitpid(self.pid, 0)[1])


def stop_with_output_unread():
    planners = {stop: Planner(EXAMPLE) for stop in [signal.SIGTERM, signal.SIGHUP]}
    for stop, planner in planners.items():
        planner.make_unsaved_move()
        for key in [b"l", b"q"] * 10:
            planner.press(key)
            time.sleep(0.1)
        os.kill(planner.pid, stop)
    time.sleep(8)
    for stop, planner in planners.items():
        assert planner.has_kept_move(), stop
        os.close(planner.terminal)
        assert planner.exit_code() == -stop and planner.has_kept_move(), stop


def stop_a_stalled_terminal_in_every_way():
    """Whatever it's trying to write by then, the terminal can't hold up the last save."""
    last_keys = [b"", b"l", b"q", b"\x03", b"\x1a", b"l\x03", b"l\x1a"]
    planners = {
        case: Planner(EXAMPLE) for case in itertools.product([False, True], last_keys, STOPS)
    }
    for (is_unsaved, keys, _), planner in planners.items():
        if is_unsaved:
            planner.make_unsaved_move()
        planner.stall_output()
        planner.press(keys if is_unsaved else b"r" + keys)
    time.sleep(2)
    for (_, _, stop), planner in planners.items():
        os.kill(planner.pid, stop)
    for case, planner in planners.items():
        assert planner.exit_code() == -case[2] and planner.has_kept_move(), case


def stop_a_stalled_terminal_after_resuming():
    planner = Planner(EXAMPLE)
    planner.make_unsaved_move()
    planner.stall_output()
    for each in [signal.SIGSTOP, signal.SIGCONT, signal.SIGTERM]:
        time.sleep(0.5)
        os.kill(planner.pid, each)
    assert planner.exit_code() == -signal.SIGTERM and planner.has_kept_move()


def slot(number):
    return {"rotor": {"turbine": f"T{number // 3}", "position": "abc"[number % 3]}}


def board_of(turbine_count, now, planned):
    """A board of identical blades, with those places."""
    blade = {"blade_type": "X", "mass": 6000, "balance_point": 12.3}
    blades = [
        {"serial": f"B{number}", **blade, "now": now[number], "planned": place}
        for number, place in enumerate(planned)
    ]
    turbines = [
        {"name": f"T{row}", "blade_type": "X", "tolerance": 60} for row in range(turbine_count)
    ]
    return json.dumps({"turbines": turbines, "blades": blades})


def huge_yard():
    places = [slot(number) for number in range(3)] + ["yard"] * 1600
    return board_of(2, places, places)


def shuffled_farm(turbine_count):
    """Every blade but the first changes places, so any key that counts visits is slow."""
    now = [slot(number) for number in range(3 * turbine_count)]
    others = now[1:-30] + ["yard"] * 30
    random.Random(1).shuffle(others)
    return board_of(turbine_count, now, now[:1] + others)


def stop_during(board, keys, is_unsaved, stop=None):
    """Makes a move, presses those keys, and then sends the signal, or else closes the terminal."""
    planner = Planner(board)
    if is_unsaved:
        planner.make_unsaved_move()
    planner.press(keys if is_unsaved else b"r" + keys)
    time.sleep(0.5)
    if stop:
        os.kill(planner.pid, stop)
    else:
        os.close(planner.terminal)
    case = (keys[:10], is_unsaved, stop)
    assert planner.exit_code() == -(stop or signal.SIGHUP) and planner.has_kept_move(), case


def stop_during_a_slow_f():
    for is_unsaved in [True, False]:
        stop_during(huge_yard(), DOWN + b"f", is_unsaved)


def stop_during_any_slow_work():
    slow_keys = [b"\r", b"f", b"F", b"\t \t\t" + DOWN * 40, (DOWN + b"y") * 40]
    for keys, stop in zip(slow_keys, itertools.cycle([None, *STOPS])):
        stop_during(shuffled_farm(2000), keys, True, stop)


def stop_with_keys_typed_ahead():
    """Moves are still made, but not f or F, nor what would mean something else without them."""
    board = shuffled_farm(500)
    places = lambda text: {blade["serial"]: blade["planned"] for blade in json.loads(text)["blades"]}
    for stopped_key in [b"f", b"F"]:
        planner = Planner(board)
        planner.press(b"r" + DOWN + b"r" + stopped_key + b"\r\r")
        planner.wait_until_keys_are_read()
        time.sleep(0.05)
        os.kill(planner.pid, signal.SIGTERM)
        assert planner.exit_code() == -signal.SIGTERM
        before, after = places(board), places(planner.file.read_text())
        changes = [after[serial] for serial in before if after[serial] != before[serial]]
        assert changes == ["shop", "shop"], changes


stop_with_output_unread()
stop_a_stalled_terminal_in_every_way()
stop_a_stalled_terminal_after_resuming()
stop_during_a_slow_f()
stop_during_any_slow_work()
stop_with_keys_typed_ahead()
