#!/usr/bin/env python3
"""Stops the program during slow work, and looks for the planner's moves."""
import itertools
import json
import random
import signal
import time

from boards import EASILY_FIXED, board_of, failing_farm, slot
from planner import DOWN, STOPS, Planner, new_file

signal.alarm(300)


def huge_yard():
    places = [slot(number) for number in range(3)] + ["yard"] * 1600
    return board_of(2, places, places)


def shuffled_farm(turbine_count):
    """Every blade but the first changes places, so any key that counts visits is slow."""
    now = [slot(number) for number in range(3 * turbine_count)]
    others = now[1:-30] + ["yard"] * 30
    random.Random(1).shuffle(others)
    return board_of(turbine_count, now, now[:1] + others)


def stop_during(board, keys, is_unsaved, stop=None, after_seconds=0.5):
    """Makes a move, presses those keys, and then sends the signal, or else closes the terminal."""
    planner = Planner(new_file(board))
    if is_unsaved:
        planner.make_unsaved_move()
    planner.press(keys if is_unsaved else b"r" + keys)
    time.sleep(after_seconds)
    if stop:
        planner.send_signal(stop)
    else:
        planner.close_terminal()
    case = (keys[:10], is_unsaved, stop)
    assert planner.exit_code() == -(stop or signal.SIGHUP) and planner.has_kept_move(), case


def stop_during_a_slow_f():
    for is_unsaved in [True, False]:
        stop_during(huge_yard(), DOWN + b"f", is_unsaved)


def stop_well_into_fixing_the_farm():
    """F takes far longer than 3 seconds here."""
    stop_during(failing_farm(1000, EASILY_FIXED, 5000), b"F", is_unsaved=False, after_seconds=3)


def stop_during_any_slow_work():
    slow_keys = [b"\r", b"f", b"F", b"\t \t\t" + DOWN * 40, (DOWN + b"y") * 40]
    for keys, stop in zip(slow_keys, itertools.cycle([None, *STOPS])):
        stop_during(shuffled_farm(2000), keys, True, stop)


def stop_with_keys_typed_ahead():
    """Moves are still made, but not f or F, nor what would mean something else without them."""
    board = shuffled_farm(500)
    places = lambda text: {blade["serial"]: blade["planned"] for blade in json.loads(text)["blades"]}
    for stopped_key in [b"f", b"F"]:
        planner = Planner(new_file(board))
        planner.press(b"r" + DOWN + b"r" + stopped_key + b"\r\r")
        planner.wait_until_keys_are_read()
        time.sleep(0.05)
        planner.send_signal(signal.SIGTERM)
        assert planner.exit_code() == -signal.SIGTERM
        before, after = places(board), places(planner.file.read_text())
        changes = [after[serial] for serial in before if after[serial] != before[serial]]
        assert changes == ["shop", "shop"], changes


stop_during_a_slow_f()
stop_well_into_fixing_the_farm()
stop_during_any_slow_work()
stop_with_keys_typed_ahead()
