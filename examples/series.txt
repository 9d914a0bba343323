# A turns into the product P, which slowly spoils to X.
species A C4H8 1 mol/L
species P C4H8
species X C4H8

reaction make:  A -> P; k 1.2e-3
reaction spoil: P -> X; k 2e-4

temperature 25 C at 0 min
sample every 20 min until 1 h

product P
limit X <= 20% of product
