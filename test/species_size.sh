#!/bin/sh
# Runs a chain growth with 200 species and 1,000 samples, and checks that no carbon is lost.
set -eu

awk 'BEGIN {
  print "species P1 CH2 5 mol/L"
  for (n = 2; n <= 200; n++) {
    print "species P" n, "(CH2)" n
    print "reaction grow" n ": P" n - 1 " + P1 -> P" n "; k", (n == 2 ? 1e-6 : n % 2 ? 1e8 : 1e-2), "at 25 C Ea 40 kJ/mol"
  }
  print "temperature 25 C at 0 s\ntemperature 70 C at 1 h\nsample every 10 s until 10000 s"
  print "product P51\nlimit P200 <= 1e-9 mol/L"
}' > recipe

"$PROGRAM" --csv recipe > out
awk -F, 'NR > 1 {
  carbon = 0
  for (n = 1; n <= 200; n++) { if ($(n + 2) < 0) bad = 1; carbon += n * $(n + 2) }
  if (carbon < 5 - 1e-9 || carbon > 5 + 1e-9) bad = 1
} END { exit bad || NR != 1002 }' out
