#!/bin/sh
# Runs 1,000 overlapping flows and 1,000 charges, and checks the volume and carbon at 2,000 samples.
set -eu

awk 'BEGIN {
  print "species A CH2 1 mol/L\nspecies B (CH2)2\nspecies C (CH2)3\nvolume 1 L"
  print "reaction pair: 2 A <=> B; k 1e6; reverse k 1e5\nreaction grow: A + B -> C; k 1e-2"
  for (n = 1000; n >= 1; n--) {
    print "add flow" n ": 2 mL from " n " s to " n + 500 " s; A 3 mol/L"
    print "add shot" n ": 1 mL at " n " s; B 0.002 mol"
  }
  print "temperature 25 C at 0 s\nsample every 0.75 s until 1500 s\nproduct C\nlimit B <= 1 mol/L"
}' > recipe

"$PROGRAM" --csv recipe > out
awk -F, 'NR > 1 {
  flows = 0; shots = 0
  for (n = 1; n <= 1000 && n <= $1; n++) { shots++; flows += $1 < n + 500 ? ($1 - n) / 500 : 1 }
  liters = $3 - (1 + 0.002 * flows + 0.001 * shots)
  carbon = $3 * ($4 + 2 * $5 + 3 * $6) - (1 + 0.006 * flows + 0.004 * shots)
  if (liters ^ 2 > 1e-24 || carbon ^ 2 > 1e-18 || $4 < 0 || $5 < 0 || $6 < 0) bad = 1
} END { exit bad || NR != 2002 }' out
