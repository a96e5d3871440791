#!/usr/bin/env python3
"""Shuffles every blade of a very large farm, and follows the printed lift list as a crew would."""
import json
import os
import random
import re
import subprocess

TURBINES = 1000
SPARES = 500

random.seed(1)
names = [f"T{number}" for number in range(TURBINES)]
places = [f"{name} {letter}" for name in names for letter in "ABC"]
places += ["the yard", "the repair shop"] * (SPARES // 2)
now = {f"B{number}": place for number, place in enumerate(places)}
planned = dict(zip(now, random.sample(places, len(places))))


def as_json(place):
    if place.startswith("the "):
        return place.split()[-1]
    turbine, letter = place.split()
    return {"rotor": {"turbine": turbine, "position": letter.lower()}}


blades = [
    {
        "serial": serial,
        "blade_type": "LM37",
        "mass": random.randint(5990, 6010),
        "balance_point": 12.3,
        "now": as_json(now[serial]),
        "planned": as_json(planned[serial]),
    }
    for serial in now
]
turbines = [{"name": name, "blade_type": "LM37", "tolerance": 100} for name in names]
with open("farm.json", "w") as file:
    json.dump({"turbines": turbines, "blades": blades}, file)

command = [os.environ["PROGRAM"], "farm.json", "--lifts"]
lines = subprocess.check_output(command, text=True, timeout=60).splitlines()

at = dict(now)
filled = set(places)
lifts = visits = 0
for line in lines:
    if match := re.fullmatch(r"Visit \d+: (\S+)", line):
        turbine = match[1]
        visits += 1
    elif match := re.fullmatch(r" *\d+\. Remove (\S+) from (.), for (.+)", line):
        serial, letter, destination = match.groups()
        assert at[serial] == f"{turbine} {letter}" != planned[serial], line
        filled.remove(at[serial])
        at[serial] = destination if destination.startswith("the ") else "the ground"
        lifts += 1
    elif match := re.fullmatch(r" *\d+\. Fit (\S+) at (.), from .+", line):
        serial, place = match[1], f"{turbine} {match[2]}"
        assert at[serial].startswith("the ") and place not in filled, line
        filled.add(place)
        at[serial] = place
        lifts += 1
    elif match := re.fullmatch(r" *Take (\S+) from (.+) to (.+)", line):
        assert at[match[1]] == match[2], line
        at[match[1]] = match[3]

assert at == planned
assert lines[0] == f"{lifts:,} lifts in {visits:,} visits (fewer may do)", lines[0]
