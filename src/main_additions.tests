// Runs the command on recipes that have a volume and additions.

import server/scenarios { CommandResult, run_command }
import ./main { expect_report, run_with, with_tool }

test "with a volume, the product and the material through each reaction are in mol" with scenarios {
  with_tool(() => {
    lines = "limit C <= 0.2 mol/L\nvolume 500 mL"
    expect run_with(lines, "--no-steps -").stdout == """
      Concentrations (mol/L)
      time/s   T/C  V/L         A         B          C  limit
           0  25.0  0.5         1         0          0  ok
        0.25  25.0  0.5  0.606531   0.34454  0.0489291  ok
         0.5  25.0  0.5  0.367879  0.477302   0.154818  ok <- stop
        0.75  25.0  0.5   0.22313  0.498473   0.278397  over
           1  25.0  0.5  0.135335  0.465088   0.399576  over

      Material through each reaction (mol)
      reaction   by 0.5 s    by 1 s
      make        0.31606  0.432332
      spoil     0.0774091  0.199788

      Best stop: 0.5 s, with 0.238651 mol of B.
      The impurity is then 0.154818 mol/L, which meets C <= 0.2 mol/L.

      """

    rows = run_with(lines, "--csv -").stdout.lines().map(row => "{row}")
    expect rows[0]
      == "time_s,temperature_K,volume_L,c:A,c:B,c:C,"
        + "through_mol:make,through_mol:spoil,within_limit,best_stop"
    expect rows[3].starts_with("0.5,298.15,0.5,0.3678794") and rows[3].contains(",0.3160602")
  })
}

test "charges dilute the batch, and the stop has the most moles" with scenarios {
  input = """
    species A C2H4 1 mol/L
    species P C4H8
    species X C4H8
    reaction join: 2 A -> P; k 5e-4
    volume 1 L
    add thin: 3 L at 20 min
    add late: 1 L at 30 min; X 0.2 mol/L
    add seed: 0 L at 30 min; P 0.1 mol; X 0.1 mol
    temperature 25 C at 0 min
    sample every 10 min until 40 min
    product P
    limit X <= 0.05 mol/L
    """
  stdout = """
    Concentrations (mol/L)
    time/min   T/C  V/L          A          P     X  limit
           0  25.0    1          1          0     0  ok
          10  25.0    1      0.625     0.1875     0  ok
          20  25.0    4   0.113636  0.0681818     0  ok <- stop
          30  25.0    5  0.0851064  0.0774468  0.06  over
          40  25.0    5  0.0809717  0.0795142  0.06  over

    Material through each reaction (mol)
    reaction  by 20 min  by 40 min
    join       0.272727   0.297571

    Best stop: 20 min, with 0.272727 mol of P.
    The impurity is then 0 mol/L, which meets X <= 0.05 mol/L.
    By then, 0% of late has gone in.
    By then, 0% of seed has gone in.

    """
  expect_report(input, stdout)
}

test "the first sample shows a charge at time 0" with scenarios {
  input = """
    species A C4H8 1 mol/L
    species P C4H8
    reaction make: A -> P; k 1e-3
    temperature 300 K at 0 s
    add thin: 3 L at 0 s; P 0.5 mol/L
    volume 1000 mL
    sample at 0 s
    product P
    limit A <= 0.5 mol/L
    """
  with_tool(() => {
    outcome = run_command("--csv -", input: input)
    expect outcome.exit_code == 0 and outcome.stdout == """
      time_s,temperature_K,volume_L,c:A,c:P,through_mol:make,within_limit,best_stop
      0,300,4,0.25,0.375,0,true,true

      """
    expect not outcome.stderr.contains("By then")
  })
}

test "a reagent is fed into an empty vessel" with scenarios {
  input = """
    species A C4H8
    species P C4H8
    species X C4H8
    reaction make: A -> P; k 1.3e-3
    reaction spoil: P -> X; k 2e-4
    volume 2 L
    add dose: 500 mL from 0 min to 40 min; A 4 mol/L
    temperature 25 C at 0 min
    sample every 20 min until 80 min
    product P
    limit X <= 50% of product
    """
  stdout = """
    Concentrations (mol/L)
    time/min   T/C   V/L          A         P          X  limit
           0  25.0     2          0         0          0  ok
          20  25.0  2.25   0.225032  0.201029  0.0183834  ok
          40  25.0   2.5   0.245088  0.461232  0.0936802  ok
          60  25.0   2.5  0.0515018  0.529798     0.2187  ok <- stop
          80  25.0   2.5  0.0108224  0.451843   0.337335  over

    Material through each reaction (mol)
    reaction  by 60 min  by 80 min
    make        1.87125    1.97294
    spoil       0.54675   0.843337

    Best stop: 60 min, with 1.3245 mol of P.
    The impurity is then 0.2187 mol/L, which meets X <= 50% of product.

    """
  expect_report(input, stdout)
}

test "a fast reaction keeps up with two overlapping flows, on a ramp" with scenarios {
  input = """
    species amine C6H7N 1 mol/L
    species oxide C2H4O
    species mono C8H11NO
    species di C10H15NO2
    reaction first: amine + oxide -> mono; k 1e3 at 25 C Ea 40 kJ/mol
    reaction second: mono + oxide -> di; k 42 at 25 C Ea 60 kJ/mol
    volume 4000 L
    add dose: 1000 L from 0 min to 120 min; oxide 5 mol/L
    add rinse: 200 L from 60 min to 150 min
    temperature 20 C at 0 min
    temperature 40 C at 60 min
    sample every 40 min until 2 h
    product mono
    limit di <= 10% of product
    """
  stdout = """
    Concentrations (mol/L)
    time/min   T/C      V/L       amine        oxide      mono          di  limit
           0  20.0     4000           1            0         0           0  ok
          40  33.3  4333.33    0.543572  1.83505e-07  0.374394  0.00511066  ok
          80  40.0  4711.11    0.178448  3.12714e-07   0.63367   0.0369386  ok <- stop
         120  40.0  5133.33  0.00238627  1.63424e-06  0.579645     0.19719  over

    Material through each reaction (mol)
    reaction  by 80 min  by 120 min
    first       3159.31     3987.75
    second      174.022     1012.24

    Best stop: 80 min, with 2985.29 mol of mono.
    The impurity is then 0.0369386 mol/L, which meets di <= 10% of product.
    By then, 66.6667% of dose has gone in.
    By then, 22.2222% of rinse has gone in.

    """
  expect_report(input, stdout)
}

test "a flow of a millisecond counts, and a charge after the last sample doesn't" with scenarios {
  input = """
    species A C4H8 0.5 mol/L
    species P C4H8
    species X C4H8
    reaction make: A -> P; k 0.01
    volume 10 mL
    add first: 10 mL at 0 s; A 0.015 mol; X 0.3 mol/L
    add shot: 20 mL from 70 s to 70.001 s; A 1 mol/L
    add never: 1 L at 1 h; X 1 mol/L
    temperature 25 C at 0 s
    sample every 60 s until 180 s
    product P
    limit X <= 0.1 mol/L
    """
  stdout = """
    Concentrations (mol/L)
    time/s   T/C   V/L         A         P      X  limit
         0  25.0  0.02         1         0   0.15  over
        60  25.0  0.02  0.548812  0.451188   0.15  over
       120  25.0  0.04  0.453864  0.546136  0.075  ok
       180  25.0  0.04  0.249086  0.750914  0.075  ok <- stop

    Material through each reaction (mol)
    reaction   by 180 s
    make      0.0300366

    Best stop: 180 s, with 0.0300366 mol of P.
    The impurity is then 0.075 mol/L, which meets X <= 0.1 mol/L.
    By then, 0% of never has gone in.
    That's the last sample, so a longer batch may give more.

    """
  expect_report(input, stdout)
}

test "a bad addition is refused at its line" with scenarios {
  with_tool(() => {
    limit = "limit C <= 1 mol/L"
    expect run_with("add dose: 1 L from 0 min to 10 min; A 1 mol/L\n{limit}") == CommandResult {
      exit_code: 1,
      stderr: "stiff-batch: line 9: an addition needs a 'volume' line, such as 'volume 2 L'\n",
    }

    expect run_with("volume 1 L\nadd dose: 1 L from 1 h to 60 min; A 1 mol/L\n{limit}")
      == CommandResult {
        exit_code: 1,
        stderr: "stiff-batch: line 10: a flow has to end later than it starts\n",
      }
  })
}

test "a volume or an amount that overflows gives no results" with scenarios {
  with_tool(() => {
    for lines in [
      "volume 1e308 L\nadd more: 1e308 L at 1 s",
      "volume 1e-300 L\nadd seed: 0 L at 1 s; B 1e300 mol",
      "volume 1e300 L\nspecies D N2 1e300 mol/L",
    ] {
      outcome = run_with("limit C <= 1 mol/L\n{lines}")
      expect outcome.exit_code == 3 and outcome.stdout == ""
      expect outcome.stderr.contains("the volume or an amount is too large")
    }
  })
}
