#!/usr/bin/env python3
"""Feeds the fed example from drawn logs, with a line for each second.

Each has to match the classical Runge-Kutta method, and to take steps and time in proportion to
its lines.
"""
import os
import random
import re
import resource
import subprocess

EXAMPLE = os.path.join(os.path.dirname(__file__), "..", "examples", "fed.txt")
SHORT, LONG = 5_400, 86_400


def draw_log(kind, count):
    """Returns each line's start, end and liters. The pump delivers 5 mol/L of diketene."""
    rng = random.Random(1)
    lasts = {"varying": 1, "pulsed": 0.5, "overlapping": 2, "strokes": 0}[kind]
    log = [(t, t + lasts, rng.choice([0, 4e-6, 4e-6]) * rng.random()) for t in range(count)]
    rng.shuffle(log)
    return log


def run(log):
    """Returns the moles of PAA at the end, the steps and the seconds of CPU time."""
    with open(EXAMPLE) as example:
        lines = [line for line in example if not line.startswith(("add", "sample", "limit"))]
    lines.append(f"sample at {len(log)} s\nlimit dimer <= 1 mol/L\n")
    for n, (start, end, liters) in enumerate(log):
        when = f"at {start} s" if start == end else f"from {start} s to {end} s"
        lines.append(f"add p{n}: {liters} L {when}; diketene {5 * liters} mol\n")

    before = resource.getrusage(resource.RUSAGE_CHILDREN).ru_utime
    report = subprocess.run([os.environ["PROGRAM"], "-"], input="".join(lines), text=True,
                            stdout=subprocess.PIPE, check=True, timeout=60).stdout
    seconds = resource.getrusage(resource.RUSAGE_CHILDREN).ru_utime - before
    steps = re.search(r"Solver steps: (\d+) kept, (\d+) .*, (\d+) ", report).groups()
    return float(re.search(r"with (\S+) mol of PAA", report)[1]), sum(map(int, steps)), seconds


def moles_of_product(log):
    ticks = 2 * len(log)  # Each is half a second.
    charges, flows = [0.0] * ticks, [0.0] * (ticks + 4)
    for start, end, liters in log:
        if start == end:
            charges[2 * start] += liters
        for tick in range(2 * start, int(2 * end)):
            flows[tick] += liters / (end - start)

    def slopes(pyrrole, diketene, liters, flow):
        acylate = 3e-3 * pyrrole * diketene / liters
        return -acylate, 5 * flow - acylate - 2 * 2e-3 * diketene**2 / liters, flow

    y = (0.7, 0.0, 1.0)
    for charge, flow in zip(charges, flows):
        y = (y[0], y[1] + 5 * charge, y[2] + charge)
        a = slopes(*y, flow)
        b = slopes(*(v + 0.25 * k for v, k in zip(y, a)), flow)
        c = slopes(*(v + 0.25 * k for v, k in zip(y, b)), flow)
        d = slopes(*(v + 0.5 * k for v, k in zip(y, c)), flow)
        y = [v + (p + 2 * q + 2 * r + s) / 12 for v, p, q, r, s in zip(y, a, b, c, d)]
    return 0.7 - y[0]


for kind in ["varying", "pulsed", "overlapping", "strokes"]:
    seconds = {}
    for count in [SHORT, LONG]:
        log = draw_log(kind, count)
        moles, steps, seconds[count] = run(log)
        assert abs(moles - moles_of_product(log)) < 1e-6, (kind, count, moles)
        assert steps < 4 * count, f"{count} {kind} lines took {steps} steps"

    # Sixteen times the lines would take 256 times as long if the time went as their square.
    assert seconds[LONG] < 64 * max(seconds[SHORT], 0.02), (kind, seconds)
