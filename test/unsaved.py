#!/usr/bin/env python3
"""Leaves an unsaved board on a real terminal and a real disk, outside the working folder."""
import json
import os
import shutil
import signal
import stat
import subprocess
from pathlib import Path

from boards import EXAMPLE
from planner import PROGRAM, RIGHT, Planner, new_file

BLADE = {"serial": "S1", "blade_type": "LM37", "mass": 6000, "balance_point": 10}
ORIGINAL = json.dumps({"blades": [{**BLADE, "now": "yard", "planned": "yard"}]})

signal.alarm(60)
os.mkdir("elsewhere")


def start_and_save_a_move():
    planner = Planner(new_file(ORIGINAL), working_folder="elsewhere")
    planner.press_and_wait_for_save(b"\tr")
    return planner


def lift_list(file):
    return subprocess.check_output([PROGRAM, file, "--lifts"], text=True)


def close_the_terminal_after_the_file_is_replaced():
    """A link or a folder takes a copy's name too."""
    planner = start_and_save_a_move()
    farm = planner.file
    farm.write_text(ORIGINAL)
    os.symlink("nowhere", f"{farm}.unsaved-1")
    os.mkdir(f"{farm}.unsaved-2")
    planner.read_until(b"NOT SAVED")
    planner.close_terminal()
    assert planner.exit_code() == -signal.SIGHUP
    assert farm.read_text() == ORIGINAL and len(os.listdir(farm.parent)) == 4
    lifts = lift_list(f"{farm}.unsaved-3")
    assert "Take S1 from the yard to the repair shop" in lifts, lifts


def quit_after_the_folder_is_deleted():
    """There's nowhere for a copy, so the board is printed."""
    planner = start_and_save_a_move()
    shutil.rmtree(planner.file.parent)
    planner.press(b"q")
    assert b'"planned": "shop"' in planner.read_until(b"can't save the board")
    assert planner.exit_code() == 1 and not planner.file.parent.exists()


def quit_after_a_linked_file_is_changed():
    """A save keeps the link and the file's permissions. The copy is a new file beside the link."""
    os.umask(0o022)
    link, real = Path("linked/farm.json"), Path("linked/site/real.json")
    real.parent.mkdir(parents=True)
    real.write_text(EXAMPLE)
    real.chmod(0o600)
    link.symlink_to("site/real.json")
    planner = Planner(link, working_folder="elsewhere")
    planner.press_and_wait_for_save(b"r")
    assert link.is_symlink() and stat.S_IMODE(real.stat().st_mode) == 0o600
    assert lift_list(real).startswith("1 lift in 1 visit\n")

    planner.change_file_from_outside()
    planner.press(RIGHT + b"rq")
    planner.read_until(b"can't save the board")
    assert planner.exit_code() == 1 and os.listdir(real.parent) == ["real.json"]
    kept = Path(f"{link}.unsaved-1")
    assert stat.S_IMODE(kept.stat().st_mode) == 0o644
    assert lift_list(kept).startswith("2 lifts in 1 visit\n")


close_the_terminal_after_the_file_is_replaced()
quit_after_the_folder_is_deleted()
quit_after_a_linked_file_is_changed()
