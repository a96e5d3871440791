#!/usr/bin/env python3
"""Times f and F on a real terminal, with 200 turbines, a third of them failing, and 50 spares."""
import signal

from boards import EASILY_FIXED, failing_farm
from planner import Planner, new_file

signal.alarm(120)


def seconds_for(board, key, answer):
    """Returns the processor time of a whole run."""
    planner = Planner(new_file(board))
    planner.press(key)
    planner.read_until(answer)
    planner.close_terminal()
    return planner.processor_seconds()


for masses, swaps in [
    ([6000, 6000, 6100], 0),
    (EASILY_FIXED, 0),
    (EASILY_FIXED, 100),
    (EASILY_FIXED, 5000),
]:
    board = failing_farm(200, masses, swaps)
    rotor = seconds_for(board, b"f", b"cancel")
    farm = seconds_for(board, b"F", b"none")
    print(f"{masses}, {swaps} swaps: f {rotor:.2f} s, F {farm:.2f} s")
    assert rotor < 1 and farm < 10
