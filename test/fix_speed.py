#!/usr/bin/env python3
"""Times f and F on a real terminal, with 200 turbines, a third of them failing, and 50 spares."""
import fcntl
import json
import os
import pty
import random
import signal
import struct
import termios
import time

PROGRAM = os.environ["PROGRAM"]
SPARES = 50

signal.alarm(120)


def slot(number):
    return {"rotor": {"turbine": f"T{number // 3}", "position": "abc"[number % 3]}}


def write_farm(failing_masses, swaps, turbine_count=200):
    """Every third rotor has those masses in the plan, which has that many swaps already."""
    masses = []
    for row in range(turbine_count):
        masses += failing_masses if row % 3 == 0 else [6000] * 3
    masses += [6000] * SPARES
    planned = [slot(number) for number in range(3 * turbine_count)] + ["yard"] * SPARES
    now = list(planned)
    random.seed(1)
    for _ in range(swaps):
        one, other = random.sample(range(3 * turbine_count), 2)
        now[one], now[other] = now[other], now[one]
    blades = [
        {
            "serial": f"B{number}",
            "blade_type": "X",
            "mass": mass,
            "balance_point": 10,
            "now": now[number],
            "planned": planned[number],
        }
        for number, mass in enumerate(masses)
    ]
    turbines = [
        {"name": f"T{row}", "blade_type": "X", "tolerance": 60} for row in range(turbine_count)
    ]
    with open("farm.json", "w") as file:
        json.dump({"turbines": turbines, "blades": blades}, file)


def read_until(terminal, text):
    shown = b""
    while text not in shown:
        shown += os.read(terminal, 4096)


def start():
    pid, terminal = pty.fork()
    if pid == 0:
        fcntl.ioctl(0, termios.TIOCSWINSZ, struct.pack("4H", 24, 80, 0, 0))
        os.execve(PROGRAM, [PROGRAM, "farm.json"], {"TERM": "xterm"})
    read_until(terminal, b"quit")
    return pid, terminal


def seconds_for(key, answer):
    """Returns the processor time of a whole run, which a busy machine doesn't add to."""
    pid, terminal = start()
    os.write(terminal, key)
    read_until(terminal, answer)
    os.close(terminal)
    usage = os.wait4(pid, 0)[2]
    return usage.ru_utime + usage.ru_stime


# With the second masses, nearly any blade on the farm would do in any position.
for masses, swaps in [
    ([6000, 6000, 6100], 0),
    ([5996.6, 6002.5, 6003.4], 0),
    ([5996.6, 6002.5, 6003.4], 100),
    ([5996.6, 6002.5, 6003.4], 5000),
]:
    write_farm(masses, swaps)
    rotor = seconds_for(b"f", b"cancel")
    farm = seconds_for(b"F", b"none")
    print(f"{masses}, {swaps} swaps: f {rotor:.2f} s, F {farm:.2f} s")
    assert rotor < 1 and farm < 10

# F takes far longer here, and closing the terminal meanwhile mustn't lose the move just before it.
write_farm([5996.6, 6002.5, 6003.4], 5000, turbine_count=1000)
pid, terminal = start()
os.write(terminal, b"rF")
time.sleep(3)
os.close(terminal)
os.waitpid(pid, 0)
with open("farm.json") as file:
    assert json.load(file)["blades"][0]["planned"] == "shop"
