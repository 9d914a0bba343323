#!/bin/sh
# Feeds the fed example from a day's pump log, with a line for each second.
set -eu

{ grep -v -e '^add' -e '^sample' "$(dirname "$0")/../examples/fed.txt"
  echo 'sample every 1 h until 24 h'
  awk 'BEGIN { for (s = 0; s < 86400; s++)
    print "add p" s ": 0.002 mL from", s, "s to", s + 1, "s; diketene 5 mol/L" }'
} > recipe

timeout 30 "$PROGRAM" recipe > out
grep -qF 'Best stop: 24 h, with 0.68555 mol of PAA.' out
