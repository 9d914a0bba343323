# Acetoacetylating pyrrole. Diketene also dimerizes, so it's fed slowly to keep it dilute.
# Change the dose to "at 0 min" to see what that saves. The constants are illustrative.

species pyrrole   C4H5N    0.7 mol/L
species diketene  C4H4O2
species PAA       C8H9NO2
species dimer     C8H8O4

reaction acylate:   pyrrole + diketene -> PAA;  k 3e-3 at 50 C Ea 55 kJ/mol
reaction dimerize:  2 diketene -> dimer;        k 2e-3 at 50 C Ea 70 kJ/mol

volume 1 L
add first: 20 mL at 0 min; diketene 0.1 mol
add dose:  150 mL from 0 min to 3 h; diketene 5 mol/L
add rinse: 50 mL at 3 h

temperature 50 C at 0 min

sample every 20 min until 4 h
product PAA
limit dimer <= 10% of product
