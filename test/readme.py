#!/usr/bin/env python3
"""Runs README.md's first example, and checks that its recipe and its report are as shown."""
import os
import subprocess
import textwrap

TOP = os.path.join(os.path.dirname(os.path.abspath(__file__)), "..")
RECIPE = "examples/series.txt"


def read(name):
    with open(os.path.join(TOP, name)) as file:
        return file.read()


report = subprocess.check_output([os.environ["PROGRAM"], os.path.join(TOP, RECIPE)], text=True)
for block in [read(RECIPE), f"stet build\ntmp/main {RECIPE}\n", report]:
    assert "\n\n" + textwrap.indent(block, "    ") + "\n" in read("README.md"), block
