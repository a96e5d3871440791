#!/usr/bin/env python3
"""Stops the program while its terminal takes no output, and looks for the planner's work."""
import itertools
import signal
import time

from boards import EXAMPLE
from planner import STOPS, Planner, new_file

signal.alarm(120)


def stop_with_output_unread():
    planners = {stop: Planner(new_file(EXAMPLE)) for stop in [signal.SIGTERM, signal.SIGHUP]}
    for stop, planner in planners.items():
        planner.make_unsaved_move()
        for key in [b"l", b"q"] * 10:
            planner.press(key)
            time.sleep(0.1)
        planner.send_signal(stop)
    time.sleep(8)
    for stop, planner in planners.items():
        assert planner.has_kept_move(), stop
        planner.close_terminal()
        assert planner.exit_code() == -stop and planner.has_kept_move(), stop


def stop_a_stalled_terminal_in_every_way():
    """Whatever it's trying to write by then, the terminal can't hold up the last save."""
    last_keys = [b"", b"l", b"q", b"\x03", b"\x1a", b"l\x03", b"l\x1a"]
    cases = itertools.product([False, True], last_keys, STOPS)
    planners = {case: Planner(new_file(EXAMPLE)) for case in cases}
    for (is_unsaved, keys, _), planner in planners.items():
        if is_unsaved:
            planner.make_unsaved_move()
        planner.stall_output()
        planner.press(keys if is_unsaved else b"r" + keys)
    time.sleep(2)
    for (_, _, stop), planner in planners.items():
        planner.send_signal(stop)
    for case, planner in planners.items():
        assert planner.exit_code() == -case[2] and planner.has_kept_move(), case


def stop_a_stalled_terminal_after_resuming():
    planner = Planner(new_file(EXAMPLE))
    planner.make_unsaved_move()
    planner.stall_output()
    for each in [signal.SIGSTOP, signal.SIGCONT, signal.SIGTERM]:
        time.sleep(0.5)
        planner.send_signal(each)
    assert planner.exit_code() == -signal.SIGTERM and planner.has_kept_move()


stop_with_output_unread()
stop_a_stalled_terminal_in_every_way()
stop_a_stalled_terminal_after_resuming()
