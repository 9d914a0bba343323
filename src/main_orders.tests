// Runs the command on recipes that have orders. Those with a cycle of order 0 are in cycle.tests.

import server/scenarios { run_command }
import ./main { expect_refusal, expect_report, with_tool }

test "peroxide decomposes at first order, and is used at twice the rate" with scenarios {
  input = """
    species H2O2 H2O2 2.06 mol/L
    species H2O H2O
    species O2 O2
    reaction decompose: 2 H2O2 -> 2 H2O + O2; k 1e-4; order H2O2 1
    temperature 25 C at 0 min
    sample every 30 min until 2 h
    product O2
    limit H2O <= 1.4 mol/L
    """
  stdout = """
    Concentrations (mol/L)
    time/min   T/C      H2O2       H2O        O2  limit
           0  25.0      2.06         0         0  ok
          30  25.0   1.43721  0.622787  0.311393  ok
          60  25.0   1.00271   1.05729  0.528645  ok
          90  25.0  0.699567   1.36043  0.680217  ok <- stop
         120  25.0  0.488071   1.57193  0.785964  over

    Material through each reaction (mol/L)
    reaction   by 90 min  by 120 min
    decompose   0.680217    0.785964

    Best stop: 90 min, with 0.680217 mol/L of O2.
    The impurity is then 1.36043 mol/L, which meets H2O <= 1.4 mol/L.

    """
  expect_report(input, stdout)
}

test "an order covers a species that's named twice, and may be a catalyst's" with scenarios {
  input = """
    species A C2H4 1 mol/L
    species H+ H^+ 0.2 mol/L
    species P C4H8
    species Q C4H8
    reaction pair: A + A + H+ -> P + H+; k 0.01; order H+ 2; order A 1
    reaction shift: P -> Q; k 3e-4; order P 2
    temperature 40 C at 0 min
    sample every 15 min until 1 h
    product P
    limit Q <= 0.07 mol/L
    """
  stdout = """
    Concentrations (mol/L)
    time/min   T/C          A   H+         P           Q  limit
           0  40.0          1  0.2         0           0  ok
          15  40.0   0.486752  0.2  0.249806  0.00681754  ok
          30  40.0   0.236928  0.2  0.348868   0.0326682  ok
          45  40.0   0.115325  0.2  0.373633   0.0687044  ok <- stop
          60  40.0  0.0561348  0.2  0.365977    0.105956  over

    Material through each reaction (mol/L)
    reaction  by 45 min  by 60 min
    pair       0.442337   0.471933
    shift     0.0687044   0.105956

    Best stop: 45 min, with 0.373633 mol/L of P.
    The impurity is then 0.0687044 mol/L, which meets Q <= 0.07 mol/L.

    """
  expect_report(input, stdout)
}

test "orders work with additions" with scenarios {
  input = """
    species A C2H4 1 mol/L
    species B H2O 1.5 mol/L
    species P C2H6O
    species D C4H10O
    reaction hydrate: A + B -> P; k 5e-4; order B 0
    reaction ether: P + A -> D; k 2e-4
    volume 2 L
    add dose: 1 L from 10 min to 70 min; A 1.06 mol/L
    add rinse: 500 mL at 40 min
    temperature 25 C at 0 min
    sample every 20 min until 80 min
    product P
    limit D <= 10% of product
    """
  stdout = """
    Concentrations (mol/L)
    time/min   T/C      V/L         A         B         P          D  limit
           0  25.0        2         1       1.5         0          0  ok
          20  25.0  2.16667  0.548933  0.964048  0.385453  0.0351148  ok <- stop
          40  25.0        3  0.278485  0.497386  0.440379  0.0622346  over
          60  25.0  3.33333  0.198367  0.314632  0.504104  0.0812647  over
          80  25.0      3.5  0.120744  0.201615  0.557514  0.0980138  over

    Material through each reaction (mol)
    reaction  by 20 min  by 80 min
    hydrate     0.91123    2.29435
    ether      0.076082   0.343048

    Best stop: 20 min, with 0.835148 mol of P.
    The impurity is then 0.0351148 mol/L, which meets D <= 10% of product.
    By then, 16.6667% of dose has gone in.
    By then, 0% of rinse has gone in.

    """
  expect_report(input, stdout)
}

test "a bad order is refused at its line" with scenarios {
  (ending, message) = each(
    ("-> P; k 1e-3; order P 1", "'P' can't have an order, since it isn't on the left"),
    ("-> P; k 1e-3; order B 1; order B 1", "'B' already has an order"),
    ("-> P; k 1e-3; order B 0.5", "'0.5' isn't an order, which is a whole number from 0 to 65,535"),
    (
      "<=> P; k 1e-3; reverse k 1e-5; order B 2",
      "a reaction with <=> can't have orders, so write it as two with ->",
    ),
  )
  input = """
    species A C2H4 1 mol/L
    species B H2O 2 mol/L
    species P C2H6O
    reaction fine: P -> A + B; k 1e-5; order P 2
    reaction hydrate: A + B {ending}
    temperature 25 C at 0 min
    sample at 1 h
    product P
    limit A <= 0.5 mol/L
    """
  expect_refusal(input, "line 5: {message}")
}

test "a base of order 0 is used up without setting the pace, on a ramp" with scenarios {
  input = """
    species aniline C6H5NH2 1 mol/L
    species BnBr C6H5CH2Br 1.13 mol/L
    species base N(C2H5)3 2.4 mol/L
    species mono C6H5NHC7H7
    species di C6H5N(C7H7)2
    species salt HN(C2H5)3Br
    reaction alkylate: aniline + BnBr + base -> mono + salt; k 1e-4 at 25 C Ea 50 kJ/mol; order base 0
    reaction overreact: mono + BnBr + base -> di + salt; A 1.1e7 Ea 70 kJ/mol; order base 0
    temperature 25 C at 0 min
    temperature 60 C at 30 min
    sample every 20 min until 100 min
    product mono
    limit di <= 8% of product
    """
  stdout = """
    Concentrations (mol/L)
    time/min   T/C   aniline      BnBr     base      mono         di      salt  limit
           0  25.0         1      1.13      2.4         0          0         0  ok
          20  48.3  0.758368  0.885103   2.1551  0.238368  0.0032644  0.244897  ok
          40  60.0  0.423512  0.518284  1.78828  0.541259  0.0352286  0.611716  ok <- stop
          60  60.0  0.279056  0.338708  1.60871  0.650595  0.0703484  0.791292  over
          80  60.0  0.209651   0.24234  1.51234  0.693039  0.0973109   0.88766  over
         100  60.0   0.16997  0.182004    1.452  0.712065   0.117965  0.947996  over

    Material through each reaction (mol/L)
    reaction   by 40 min  by 100 min
    alkylate    0.576488     0.83003
    overreact  0.0352286    0.117965

    Best stop: 40 min, with 0.541259 mol/L of mono.
    The impurity is then 0.0352286 mol/L, which meets di <= 8% of product.

    """
  expect_report(input, stdout)
}

// A = exp(-t / 1000 s) until the base is gone, at 511 s. After the charge it goes on from 0.6.
test "a reaction waits for more of a base of order 0, but not for a catalyst" with scenarios {
  input = """
    species A C2H5Br 1 mol/L
    species base NH3 0.4 mol/L
    species cat Pt
    species P C2H4
    species salt NH4Br
    reaction make: A + base + cat -> P + salt + cat; k 1e-3; order base 0; order cat 0
    volume 1 L
    add more: 0 L at 20 min; base 0.5 mol
    temperature 25 C at 0 min
    sample every 15 min until 1 h
    product P
    limit salt <= 0.8 mol/L
    """
  with_tool(() => {
    outcome = run_command("--no-steps -", input: input)
    expect outcome.exit_code == 0 and outcome.stdout.cut_text("\n\n").0 == """
      Concentrations (mol/L)
      time/min   T/C  V/L         A       base  cat         P      salt  limit
             0  25.0    1         1        0.4    0         0         0  ok
            15  25.0    1       0.6          0    0       0.4       0.4  ok
            30  25.0    1  0.329287   0.229287    0  0.670713  0.670713  ok <- stop
            45  25.0    1  0.133878  0.0338781    0  0.866122  0.866122  over
            60  25.0    1       0.1          0    0       0.9       0.9  over
      """
  })
}

test "a batch that's exactly at the limit stops when its reactant of order 0 is gone"
    with scenarios {
  input = """
    species A C4H8 1 mol/L
    species P C4H8
    species X N2 0.1 mol/L
    species Y O2 0.2 mol/L
    reaction make: A -> P; k 1e-3; order A 0
    temperature 25 C at 0 s
    sample every 10 min until 40 min
    product P
    limit X + Y <= 0.3 mol/L
    """
  stdout = """
    Concentrations (mol/L)
    time/min   T/C    A    P    X    Y  limit
           0  25.0    1    0  0.1  0.2  ok
          10  25.0  0.4  0.6  0.1  0.2  ok
          20  25.0    0    1  0.1  0.2  ok <- stop
          30  25.0    0    1  0.1  0.2  ok
          40  25.0    0    1  0.1  0.2  ok

    Material through each reaction (mol/L)
    reaction  by 20 min  by 40 min
    make              1          1

    Best stop: 20 min, with 1 mol/L of P.
    The impurity is then 0.3 mol/L, which meets X + Y <= 0.3 mol/L.

    """
  expect_report(input, stdout)
}

test "two reactions of order 0 share a feed that's too slow for both" with scenarios {
  input = """
    species B C4H8
    species P C4H8
    species X C4H8
    reaction make: B -> P; k 3e-3; order B 0
    reaction spoil: B -> X; k 1e-3; order B 0
    volume 1 L
    add dose: 1 L from 0 min to 60 min; B 3.6 mol/L
    temperature 25 C at 0 s
    sample every 15 min until 45 min
    product P
    limit X <= 0.35 mol/L
    """
  stdout = """
    Concentrations (mol/L)
    time/min   T/C   V/L      B        P         X  limit
           0  25.0     1      0        0         0  ok
          15  25.0  1.25  trace     0.54      0.18  ok
          30  25.0   1.5  trace      0.9       0.3  ok <- stop
          45  25.0  1.75  trace  1.15714  0.385714  over

    Material through each reaction (mol)
    reaction  by 30 min  by 45 min
    make           1.35      2.025
    spoil          0.45      0.675

    Best stop: 30 min, with 1.35 mol of P.
    The impurity is then 0.3 mol/L, which meets X <= 0.35 mol/L.
    By then, 50% of dose has gone in.

    """
  expect_report(input, stdout)
}

test "a base of order 0 runs out in a fast equilibrium" with scenarios {
  input = """
    species aniline C6H5NH2 1 mol/L
    species BnBr C6H5CH2Br 1 mol/L
    species base N(C2H5)3 0.5 mol/L
    species water H2O 0.1 mol/L
    species monoH+ C6H5NH2C7H7^+
    species mono C6H5NHC7H7
    species di C6H5N(C7H7)2
    species BnOH C7H7OH
    species baseH+ HN(C2H5)3^+
    species Br- Br^-
    reaction alkylate: aniline + BnBr -> monoH+ + Br-; k 1e-4 at 25 C Ea 50 kJ/mol
    reaction deprotonate: monoH+ + base -> mono + baseH+; k 1e9; order base 0
    reaction reprotonate: mono + baseH+ -> monoH+ + base; k 1e9
    reaction overreact: mono + BnBr + base -> di + baseH+ + Br-; k 6e-6 at 25 C Ea 70 kJ/mol
    reaction hydrolyze: BnBr + water + base -> BnOH + baseH+ + Br-; A 2e8 Ea 80 kJ/mol
    temperature 25 C at 0 min
    temperature 60 C at 30 min
    temperature 60 C at 150 min
    temperature 25 C at 180 min
    sample every 15 min until 3 h
    product mono
    limit di + BnOH <= 6% of product
    """
  stdout = """
    Concentrations (mol/L)
    time/min   T/C   aniline      BnBr       base      water     monoH+      mono          di         BnOH    baseH+       Br-  limit
           0  25.0         1         1        0.5        0.1          0         0           0            0         0         0  ok
          15  42.5  0.856573  0.856022   0.372231  0.0998083  0.0162087   0.12686  0.00035901   0.00019172  0.127769  0.143978  ok
          30  60.0  0.608418  0.605001   0.195717  0.0993196  0.0907159   0.29813  0.00273628  0.000680378  0.304283  0.394999  ok
          45  60.0  0.419299  0.413095  0.0825807  0.0989781   0.169486  0.406033  0.00518241    0.0010219  0.417419  0.586905  ok
          60  60.0  0.320519  0.313339  0.0289714  0.0988788   0.215632   0.45779  0.00605855    0.0011212  0.471029  0.686661  ok
          75  60.0  0.259749  0.252375      trace  0.0988605   0.247625  0.486391  0.00623477   0.00113952       0.5  0.747625  ok <- stop
          90  60.0  0.218548  0.211174      trace  0.0988605   0.288826  0.486391  0.00623477   0.00113952       0.5  0.788826  ok
         105  60.0  0.188771  0.181397      trace  0.0988605   0.318603  0.486391  0.00623477   0.00113952       0.5  0.818603  ok
         120  60.0  0.166245  0.158871      trace  0.0988605   0.341129  0.486391  0.00623477   0.00113952       0.5  0.841129  ok
         135  60.0  0.148609  0.141235      trace  0.0988605   0.358765  0.486391  0.00623477   0.00113952       0.5  0.858765  ok
         150  60.0  0.134427  0.127053      trace  0.0988605   0.372947  0.486391  0.00623477   0.00113952       0.5  0.872947  ok
         165  42.5   0.12675  0.119376      trace  0.0988605   0.380624  0.486391  0.00623477   0.00113952       0.5  0.880624  ok
         180  25.0  0.124267  0.116893      trace  0.0988605   0.383107  0.486391  0.00623477   0.00113952       0.5  0.883107  ok

    Material through each reaction (mol/L)
    reaction       by 75 min  by 180 min
    alkylate        0.740251    0.875733
    deprotonate  5.51169e+11  2.0833e+12
    reprotonate  5.51169e+11  2.0833e+12
    overreact     0.00623477  0.00623477
    hydrolyze     0.00113952  0.00113952

    Best stop: 75 min, with 0.486391 mol/L of mono.
    The impurity is then 0.00737429 mol/L, which meets di + BnOH <= 6% of product.

    """
  expect_report(input, stdout)
}

test "a fed reactant of order 0 builds up, at the tolerances for checking a result" with scenarios {
  input = """
    species A C2H4 1 mol/L
    species B C3H6
    species P C5H10
    reaction r: A + B -> P; k 0.01; order B 0
    temperature 25 C at 0 s
    volume 1 L
    add dose: 1 L from 0 h to 2 h; B 2 mol/L
    sample every 1 h until 90 min
    product P
    limit B <= 0.01 mol/L
    """
  stdout = """
    Concentrations (mol/L)
    time/min   T/C   V/L            A           B         P  limit
           0  25.0     1            1           0         0  ok
          60  25.0   1.5   0.00681258  0.00681258  0.659854  ok <- stop
          90  25.0  1.75  8.89333e-11    0.285714  0.571429  over

    Material through each reaction (mol)
    reaction  by 60 min  by 90 min
    r          0.989781          1

    Best stop: 60 min, with 0.989781 mol of P.
    The impurity is then 0.00681258 mol/L, which meets B <= 0.01 mol/L.
    By then, 50% of dose has gone in.

    """
  expect_report(input, stdout, options: "--rtol 1e-10 --atol 1e-40")
}

test "a reactant of order 0 builds up between fast reactions, on a ramp" with scenarios {
  input = """
    species A CH2
    species B CH2 1 mol/L
    reaction slow: A -> B; k 1e5; order A 0
    reaction fast: A -> B; k 1e10
    reaction back: B -> A; k 1e4 at 25 C Ea 70 kJ/mol
    temperature 25 C at 0 min
    temperature 76 C at 45 min
    sample every 30 min until 1 h
    product A
    limit B <= 1 mol/L
    """
  stdout = """
    Concentrations (mol/L)
    time/min   T/C            A         B  limit
           0  25.0            0         1  ok
          30  59.0  8.00225e-06  0.999992  ok
          60  76.0   5.1843e-05  0.999948  ok <- stop

    Material through each reaction (mol/L)
    reaction    by 60 min
    slow        2.763e+08
    fast      7.14036e+08
    back      9.90336e+08

    Best stop: 60 min, with 5.1843e-05 mol/L of A.
    The impurity is then 0.999948 mol/L, which meets B <= 1 mol/L.
    That's the last sample, so a longer batch may give more.

    """
  expect_report(input, stdout)
}
