#!/usr/bin/env python3
"""Compares the built program, on the alkylation example, with a solution by other methods.

The rate laws are written out by hand. The fast proton transfer is taken to be at equilibrium, which
leaves three slow extents that the classical Runge-Kutta method can follow.
"""
import csv
import math
import os
import subprocess

EXAMPLE = os.path.join(os.path.dirname(__file__), "..", "examples", "alkylation.txt")
R = 8.31446261815324


def kelvin(t):
    return 298.15 + 35 * min(t / 1800, 1, (10800 - t) / 1800)


def columns(alkylate, overreact, hydrolyze):
    # Solves 1e6 (alkylate - x)(base - x) = (x - overreact)(acid + x) for its smaller root.
    acid = overreact + hydrolyze
    base = 1.2 - acid
    b = 1e6 * (alkylate + base) + acid - overreact
    c = 1e6 * alkylate * base + overreact * acid
    x = 2 * c / (b + math.sqrt(b * b - 4 * (1e6 - 1) * c))
    return {
        "c:aniline": 1 - alkylate, "c:BnBr": 1 - alkylate - acid, "c:base": base - x,
        "c:water": 0.1 - hydrolyze, "c:monoH+": alkylate - x, "c:mono": x - overreact,
        "c:di": overreact, "c:BnOH": hydrolyze, "c:baseH+": acid + x, "c:Br-": alkylate + acid,
        "through:alkylate": alkylate, "through:deprotonate": x,
        "through:overreact": overreact, "through:hydrolyze": hydrolyze,
    }


def rates(t, extents):
    c, warmth = columns(*extents), (1 / 298.15 - 1 / kelvin(t)) / R
    return [
        1e-4 * math.exp(50e3 * warmth) * c["c:aniline"] * c["c:BnBr"],
        6e-6 * math.exp(70e3 * warmth) * c["c:mono"] * c["c:BnBr"] * c["c:base"],
        2e8 * math.exp(-80e3 / R / kelvin(t)) * c["c:BnBr"] * c["c:water"] * c["c:base"],
    ]


def one_second_later(t, y):
    k1 = rates(t, y)
    k2 = rates(t + 0.5, [v + k / 2 for v, k in zip(y, k1)])
    k3 = rates(t + 0.5, [v + k / 2 for v, k in zip(y, k2)])
    k4 = rates(t + 1, [v + k for v, k in zip(y, k3)])
    return [v + (a + 2 * b + 2 * c + d) / 6 for v, a, b, c, d in zip(y, k1, k2, k3, k4)]


output = subprocess.check_output([os.environ["PROGRAM"], "--csv", EXAMPLE], text=True)
rows = list(csv.DictReader(output.splitlines()))
assert [int(row["time_s"]) for row in rows] == list(range(0, 10801, 900))

extents, now, allowed = [0, 0, 0], 0, []
for row in rows:
    while now < int(row["time_s"]):
        extents, now = one_second_later(now, extents), now + 1
    wanted = columns(*extents) | {"temperature_K": kelvin(now)}
    for name, value in wanted.items():
        assert abs(float(row[name]) - value) <= 1e-7 * value + 1e-12, (name, row, value)
    within = wanted["c:di"] + wanted["c:BnOH"] <= 0.06 * wanted["c:mono"]
    assert row["within_limit"] == str(within).lower(), row
    if within:
        allowed.append((wanted["c:mono"], now))

assert [int(row["time_s"]) for row in rows if row["best_stop"] == "true"] == [max(allowed)[1]]
