#!/bin/sh
# Runs a chain of 200 reactions of order 0, each slower than the last, so that every species builds
# up and then runs out. Checks each reaction's total against its formula at 1,000 samples.
set -eu

awk 'BEGIN {
  print "species S0 CH2 1 mol/L"
  for (n = 1; n <= 200; n++) {
    print "species S" n " CH2"
    printf "reaction r%d: S%d -> S%d; k %.17g; order S%d 0\n", n, n - 1, n, 1 / n, n - 1
  }
  print "temperature 25 C at 0 s\nsample every 0.21 s until 210 s\nproduct S200\nlimit S0 <= 1 mol/L"
}' > recipe

"$PROGRAM" --csv recipe > out
awk -F, 'NR > 1 {
  before = 1
  for (n = 1; n <= 200; n++) {
    through = $1 < n ? $1 / n : 1
    if (($(n + 203) - through) ^ 2 > 1e-18 || ($(n + 2) - before + through) ^ 2 > 1e-18) bad = 1
    if ($(n + 2) < 0) bad = 1
    before = through
  }
} END { exit bad || NR != 1002 }' out
