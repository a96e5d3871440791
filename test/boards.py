"""Builds the JSON of boards for the scripts."""
import json
import random
from pathlib import Path

EXAMPLE = (Path(__file__).parent.parent / "examples/farm.json").read_text()

# If a rotor has these masses, nearly any blade of 6,000 kg would do in any of its positions.
EASILY_FIXED = [5996.6, 6002.5, 6003.4]


def slot(number):
    """The positions are numbered from 0, which is T0 A."""
    return {"rotor": {"turbine": f"T{number // 3}", "position": "abc"[number % 3]}}


def board_of(turbine_count, now, planned, masses=None, balance_point=12.3, tolerance=60):
    """Turbines T0, T1 and so on, and blades B0, B1 and so on in those places, all of one type."""
    turbines = [
        {"name": f"T{row}", "blade_type": "X", "tolerance": tolerance}
        for row in range(turbine_count)
    ]
    blades = [
        {
            "serial": f"B{number}",
            "blade_type": "X",
            "mass": masses[number] if masses else 6000,
            "balance_point": balance_point,
            "now": now[number],
            "planned": planned[number],
        }
        for number in range(len(now))
    ]
    return json.dumps({"turbines": turbines, "blades": blades})


def failing_farm(turbine_count, failing_masses, swaps, spares=50):
    """Every third rotor has those masses in the plan, which has that many swaps already."""
    masses = []
    for row in range(turbine_count):
        masses += failing_masses if row % 3 == 0 else [6000] * 3
    masses += [6000] * spares
    planned = [slot(number) for number in range(3 * turbine_count)] + ["yard"] * spares
    now = list(planned)
    rng = random.Random(1)
    for _ in range(swaps):
        one, other = rng.sample(range(3 * turbine_count), 2)
        now[one], now[other] = now[other], now[one]
    return board_of(turbine_count, now, planned, masses, balance_point=10)
