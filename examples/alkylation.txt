# Benzylating aniline. The product can react again, and water attacks the bromide.
# Proton transfers are trillions of times faster than the rest. The constants are illustrative.

species aniline  C6H5NH2         1.0 mol/L
species BnBr     C6H5CH2Br       1.0 mol/L
species base     N(C2H5)3        1.2 mol/L
species water    H2O             0.1 mol/L
species monoH+   C6H5NH2C7H7^+
species mono     C6H5NHC7H7
species di       C6H5N(C7H7)2
species BnOH     C7H7OH
species baseH+   HN(C2H5)3^+
species Br-      Br^-

reaction alkylate:    aniline + BnBr -> monoH+ + Br-;  k 1e-4 at 25 C Ea 50 kJ/mol
reaction deprotonate: monoH+ + base <=> mono + baseH+;  k 1e9;  reverse k 1e3
reaction overreact:   mono + BnBr + base -> di + baseH+ + Br-;  k 6e-6 at 25 C Ea 70 kJ/mol
reaction hydrolyze:   BnBr + water + base -> BnOH + baseH+ + Br-;  A 2e8 Ea 80 kJ/mol

temperature 25 C at 0 min
temperature 60 C at 30 min
temperature 60 C at 150 min
temperature 25 C at 180 min

sample every 15 min until 3 h
product mono
limit di + BnOH <= 6% of product
