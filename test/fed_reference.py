#!/usr/bin/env python3
"""Compares the built program, on the fed example, with the classical Runge-Kutta method.

The moles of each species are written out by hand, from the additions and the two extents.
"""
import csv
import os
import subprocess

EXAMPLE = os.path.join(os.path.dirname(__file__), "..", "examples", "fed.txt")


def columns(t, is_rinsed, acylate, dimerize):
    dosed = min(t / 10800, 1)
    liters = 1.02 + 0.15 * dosed + 0.05 * is_rinsed
    return {
        "volume_L": liters,
        "c:pyrrole": (0.7 - acylate) / liters,
        "c:diketene": (0.1 + 0.75 * dosed - acylate - 2 * dimerize) / liters,
        "c:PAA": acylate / liters, "c:dimer": dimerize / liters,
        "through_mol:acylate": acylate, "through_mol:dimerize": dimerize,
    }


def one_second_later(start, y):
    def rates(t, extents):
        c = columns(t, start >= 10800, *extents)
        diketene = c["c:diketene"] * c["volume_L"]
        return [3e-3 * c["c:pyrrole"] * diketene, 2e-3 * c["c:diketene"] * diketene]

    k1 = rates(start, y)
    k2 = rates(start + 0.5, [v + k / 2 for v, k in zip(y, k1)])
    k3 = rates(start + 0.5, [v + k / 2 for v, k in zip(y, k2)])
    k4 = rates(start + 1, [v + k for v, k in zip(y, k3)])
    return [v + (a + 2 * b + 2 * c + d) / 6 for v, a, b, c, d in zip(y, k1, k2, k3, k4)]


output = subprocess.check_output([os.environ["PROGRAM"], "--csv", EXAMPLE], text=True)
rows = list(csv.DictReader(output.splitlines()))
assert [int(row["time_s"]) for row in rows] == list(range(0, 14401, 1200))

extents, now, allowed = [0, 0], 0, []
for row in rows:
    while now < int(row["time_s"]):
        extents, now = one_second_later(now, extents), now + 1
    wanted = columns(now, now >= 10800, *extents)
    for name, value in wanted.items():
        assert abs(float(row[name]) - value) <= 1e-7 * value + 1e-12, (name, row, value)
    within = wanted["c:dimer"] <= 0.1 * wanted["c:PAA"]
    assert row["within_limit"] == str(within).lower(), row
    if within:
        allowed.append((wanted["through_mol:acylate"], now))

assert [int(row["time_s"]) for row in rows if row["best_stop"] == "true"] == [max(allowed)[1]]
