#!/usr/bin/env python3
"""Shuffles every blade of a very large farm, and follows the printed lift list as a crew would."""
import os
import random
import re
import subprocess
from pathlib import Path

from boards import board_of, slot

TURBINES = 1000
SPARES = 500

random.seed(1)
names = [f"T{number}" for number in range(TURBINES)]
places = [f"{name} {letter}" for name in names for letter in "ABC"]
places += ["the yard", "the repair shop"] * (SPARES // 2)
now = {f"B{number}": place for number, place in enumerate(places)}
planned = dict(zip(now, random.sample(places, len(places))))

in_json = {place: slot(number) for number, place in enumerate(places[: 3 * TURBINES])}
in_json.update({"the yard": "yard", "the repair shop": "shop"})
board = board_of(
    TURBINES,
    [in_json[place] for place in now.values()],
    [in_json[place] for place in planned.values()],
    [random.randint(5990, 6010) for _ in now],
    tolerance=100,
)
Path("farm.json").write_text(board)


def lift_list(*options):
    command = [os.environ["PROGRAM"], "farm.json", "--lifts", *options]
    return subprocess.check_output(command, text=True, timeout=60).splitlines()


def follow(lines):
    at = dict(now)
    filled = set(places)
    lifts = visits = 0
    for line in lines:
        if match := re.fullmatch(r"Visit \d+: (\S+)", line):
            turbine = match[1]
            visits += 1
        elif match := re.fullmatch(r" *\d+\. Remove (\S+) from (.), for (.+)", line):
            serial, letter, destination = match.groups()
            assert at[serial] == f"{turbine} {letter}" != planned[serial], line
            filled.remove(at[serial])
            at[serial] = destination if destination.startswith("the ") else "the ground"
            lifts += 1
        elif match := re.fullmatch(r" *\d+\. Fit (\S+) at (.), from .+", line):
            serial, place = match[1], f"{turbine} {match[2]}"
            assert at[serial].startswith("the ") and place not in filled, line
            filled.add(place)
            at[serial] = place
            lifts += 1
        elif match := re.fullmatch(r" *Take (\S+) from (.+) to (.+)", line):
            assert at[match[1]] == match[2], line
            at[match[1]] = match[3]

    assert at == planned
    assert lines[0] == f"{lifts:,} lifts in {visits:,} visits (fewer may do)", lines[0]


usual = lift_list()
follow(usual)

# The list can only start at a turbine that gets no blade from another rotor.
origins = {name: set() for name in names}
for serial, place in planned.items():
    if not place.startswith("the ") and not now[serial].startswith("the "):
        origins[place.split()[0]].add(now[serial].split()[0])

free = [name for name in names if origins[name] <= {name}][-1]
started = lift_list("--from", free.lower())
follow(started)
assert started != usual and started[0] == usual[0]
assert [line for line in started if re.fullmatch(rf"Visit \d+: {free}", line)] == [f"Visit 1: {free}"]

waiting = next(name for name in names if origins[name] - {name})
heading, notice, *rest = lift_list("--from", waiting)
assert notice.startswith(f"Can't start at {waiting}: ") and [heading, *rest] == usual
