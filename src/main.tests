import server/scenarios { CommandResult, run_command }

// A = exp(-2t), B = 2 (exp(-t) - exp(-2t)) and C = (1 - exp(-t))^2.
const series = """
  species A C4H8 1 mol/L
  species B C4H8
  species C C4H8
  reaction make: A -> B; k 2
  reaction spoil: B -> C; k 1
  temperature 25 C at 0 s
  sample every 0.25 s until 1 s
  product B
  """

fn run_with(lines: Str, arguments: Str = "-") -> CommandResult {
  run_command(arguments, input: "{series}\n{lines}")
}

fn with_tool(scene: fn()) {
  files: [(Str, [u8])] = [("binary", [255])]
  scenarios.run(main, autostart: false, files: files, scene)
}

// Expects this whole report, and nothing on standard error. The count of steps is left out, since
// it changes whenever the solver is tuned.
fn expect_report(input: Str, stdout: Str, options: Str = "") {
  with_tool(() => {
    expect run_command("--no-steps {options} -", input: input)
      == CommandResult { exit_code: 0, stdout }
  })
}

// Expects this message, and no results.
fn expect_refusal(input: Str, message: Str) {
  with_tool(() => {
    expect run_command("--no-steps -", input: input)
      == CommandResult { exit_code: 1, stderr: "stiff-batch: {message}\n" }
  })
}

test "the report has the curves, the extents and the stop" with scenarios {
  with_tool(() => {
    outcome = run_with("limit C <= 0.2 mol/L")
    expect outcome.exit_code == 0 and outcome.stderr == ""
    sections = outcome.stdout.split_text("\n\n").map(section => "{section}")
    expect sections[0] == """
      Concentrations (mol/L)
      time/s   T/C         A         B          C  limit
           0  25.0         1         0          0  ok
        0.25  25.0  0.606531   0.34454  0.0489291  ok
         0.5  25.0  0.367879  0.477302   0.154818  ok <- stop
        0.75  25.0   0.22313  0.498473   0.278397  over
           1  25.0  0.135335  0.465088   0.399576  over
      """
    expect sections.has("""
      Material through each reaction (mol/L)
      reaction  by 0.5 s    by 1 s
      make      0.632121  0.864665
      spoil     0.154818  0.399576
      """)
    expect sections.last() == """
      Best stop: 0.5 s, with 0.477302 mol/L of B.
      The impurity is then 0.154818 mol/L, which meets C <= 0.2 mol/L.

      """
  })
}

test "the advice follows the limit" with scenarios {
  with_tool(() => {
    expect run_with("limit C <= 9 mol/L").stdout.contains("Best stop: 0.75 s,")
    expect run_with("limit C <= 15% of product").stdout.contains("Best stop: 0.25 s,")
    expect run_with("limit C <= 0 mol/L").stdout.contains("That's the start")
    expect run_with("limit A <= 0.2 mol/L").stdout.contains("That's the last sample")

    hopeless = run_with("limit A + C <= 0.5 mol/L")
    expect hopeless.exit_code == 0 and not hopeless.stdout.contains("stop")
    expect hopeless.stdout.ends_with(
      "No sampled time meets the impurity limit, A + C <= 0.5 mol/L.\n"
    )
  })
}

test "a reversible reaction shows its net amount, and what's under --atol is a trace"
    with scenarios {
  with_tool(() => {
    // `swap` runs backward until there are three X to each Y, and `leak` makes 3e-25 mol/L of Z.
    lines = """
      species X N2
      species Y N2 4 mol/L
      species Z N2
      reaction swap: X <=> Y; k 1e9; reverse k 3e9
      reaction leak: Z <=> X; k 0; reverse k 1e-25
      limit Z <= 1 mol/L
      """
    output = run_with(lines).stdout
    expect output.contains("  0  4      0  ok\n") and output.contains("  3  1  trace  ok <- stop\n")
    expect output.contains("""
      reaction    by 0.75 s    by 1 s
      make          0.77687  0.864665
      spoil        0.278397  0.399576
      swap (net)         -3        -3
      leak (net)      trace     trace
      """)
    expect output.contains("The impurity is then trace mol/L")

    finer = run_with(lines, "- --atol 1e-30").stdout
    expect finer.contains("leak (net)  -2.25e-25    -3e-25") and not finer.contains("trace")
  })
}

test "--csv has a row for each sample, and keeps the advice apart" with scenarios {
  with_tool(() => {
    outcome = run_with("limit C <= 0.2 mol/L\nspecies 1,4-dioxane C4H8O2 9 mol/L", "- --csv")
    rows = outcome.stdout.lines()
    expect rows.size == 6
    expect rows[0]
      == `time_s,temperature_K,c:A,c:B,c:C,"c:1,4-dioxane",`
        + "through:make,through:spoil,within_limit,best_stop"
    expect rows[1] == "0,298.15,1,0,0,9,0,0,true,false"
    expect rows[3].starts_with("0.5,298.15,0.3678794") and rows[3].ends_with(",true,true")
    expect rows[4].ends_with(",false,false")
    expect outcome.stderr.starts_with("Best stop: 0.5 s,") and outcome.stderr.ends_with("mol/L.\n")
  })
}

fn steps_kept(arguments: Str) -> Int {
  output = run_with("limit C <= 1 mol/L", arguments).stdout
  (_, some(rest)) = output.cut_text("Solver steps: ") else panic("the steps aren't reported")
  rest.cut(' ').0.to_int() else panic("the steps aren't a number")
}

test "each option reaches the code that it's for" with scenarios {
  with_tool(() => {
    expect steps_kept("- --rtol 1e-3") < steps_kept("-") < steps_kept("- --rtol 1e-11")
    expect steps_kept("- --atol 1e-3") < steps_kept("-")
    expect run_with("limit C <= 1 mol/L", "- --max-steps 3").stderr
      .contains("line 7: this many samples")
  })
}

test "--no-steps leaves out the line of steps and the blank line after it" with scenarios {
  with_tool(() => {
    limit = "limit C <= 0.2 mol/L"
    full = run_with(limit).stdout
    steps = full.lines().first_where(line => line.starts_with("Solver steps: "))
      else panic("the steps aren't reported")
    expect run_with(limit, "--no-steps -").stdout == full.replace("{steps}\n\n", "")
    expect run_with(limit, "--no-steps --csv -") == run_with(limit, "--csv -")
  })
}

test "a refused recipe prints no results" with scenarios {
  with_tool(() => {
    expect run_with("reaction grow: A -> 2 B; k 1") == CommandResult {
      exit_code: 1,
      stderr: "stiff-batch: line 9: 'grow' doesn't balance: the count of C is 4 on the left and 8 on the right\n",
    }

    expect run_command("binary")
      == CommandResult { exit_code: 1, stderr: "stiff-batch: the recipe isn't UTF-8 text\n" }
  })
}

test "a bad command line exits with 2, and a solver that gives up with 3" with scenarios {
  with_tool(() => {
    for arguments in ["", "missing", "- --rtol 0", "- --atol 0", "- --max-steps 0"] {
      expect run_command(arguments).exit_code == 2
    }

    short = run_with("limit C <= 1 mol/L", "- --max-steps 10")
    expect short.exit_code == 3 and short.stdout == "" and short.stderr.contains("out of steps")

    overflow = run_with("limit C <= 1 mol/L\nreaction r: A -> B; k 1 at 1 K Ea 900 kJ/mol")
    expect overflow.exit_code == 3 and overflow.stderr.contains("too large to compute")
  })
}

test "a recipe with no volume is reported in mol/L" with scenarios {
  input = """
    species A C4H8 1 mol/L
    species P C4H8
    species X C4H8
    reaction make: A -> P; k 1.2e-3
    reaction spoil: P -> X; k 2e-4
    temperature 25 C at 0 min
    sample every 20 min until 60 min
    product P
    limit X <= 20% of product
    """
  stdout = """
    Concentrations (mol/L)
    time/min   T/C          A         P         X  limit
           0  25.0          1         0         0  ok
          20  25.0   0.236928   0.65964  0.103432  ok <- stop
          40  25.0  0.0561348  0.675178  0.268687  over
          60  25.0  0.0132999  0.568143  0.418557  over

    Material through each reaction (mol/L)
    reaction  by 20 min  by 60 min
    make       0.763072     0.9867
    spoil      0.103432   0.418557

    Best stop: 20 min, with 0.65964 mol/L of P.
    The impurity is then 0.103432 mol/L, which meets X <= 20% of product.

    """
  expect_report(input, stdout)
}

test "with a volume, the product and the material through each reaction are in mol" with scenarios {
  with_tool(() => {
    lines = "limit C <= 0.2 mol/L\nvolume 500 mL"
    expect run_with(lines, "--no-steps -").stdout == """
      Concentrations (mol/L)
      time/s   T/C  V/L         A         B          C  limit
           0  25.0  0.5         1         0          0  ok
        0.25  25.0  0.5  0.606531   0.34454  0.0489291  ok
         0.5  25.0  0.5  0.367879  0.477302   0.154818  ok <- stop
        0.75  25.0  0.5   0.22313  0.498473   0.278397  over
           1  25.0  0.5  0.135335  0.465088   0.399576  over

      Material through each reaction (mol)
      reaction   by 0.5 s    by 1 s
      make        0.31606  0.432332
      spoil     0.0774091  0.199788

      Best stop: 0.5 s, with 0.238651 mol of B.
      The impurity is then 0.154818 mol/L, which meets C <= 0.2 mol/L.

      """

    rows = run_with(lines, "--csv -").stdout.lines().map(row => "{row}")
    expect rows[0]
      == "time_s,temperature_K,volume_L,c:A,c:B,c:C,"
        + "through_mol:make,through_mol:spoil,within_limit,best_stop"
    expect rows[3].starts_with("0.5,298.15,0.5,0.3678794") and rows[3].contains(",0.3160602")
  })
}

test "charges dilute the batch, and the stop has the most moles" with scenarios {
  input = """
    species A C2H4 1 mol/L
    species P C4H8
    species X C4H8
    reaction join: 2 A -> P; k 5e-4
    volume 1 L
    add thin: 3 L at 20 min
    add late: 1 L at 30 min; X 0.2 mol/L
    add seed: 0 L at 30 min; P 0.1 mol; X 0.1 mol
    temperature 25 C at 0 min
    sample every 10 min until 40 min
    product P
    limit X <= 0.05 mol/L
    """
  stdout = """
    Concentrations (mol/L)
    time/min   T/C  V/L          A          P     X  limit
           0  25.0    1          1          0     0  ok
          10  25.0    1      0.625     0.1875     0  ok
          20  25.0    4   0.113636  0.0681818     0  ok <- stop
          30  25.0    5  0.0851064  0.0774468  0.06  over
          40  25.0    5  0.0809717  0.0795142  0.06  over

    Material through each reaction (mol)
    reaction  by 20 min  by 40 min
    join       0.272727   0.297571

    Best stop: 20 min, with 0.272727 mol of P.
    The impurity is then 0 mol/L, which meets X <= 0.05 mol/L.
    By then, 0% of late has gone in.
    By then, 0% of seed has gone in.

    """
  expect_report(input, stdout)
}

test "the first sample shows a charge at time 0" with scenarios {
  input = """
    species A C4H8 1 mol/L
    species P C4H8
    reaction make: A -> P; k 1e-3
    temperature 300 K at 0 s
    add thin: 3 L at 0 s; P 0.5 mol/L
    volume 1000 mL
    sample at 0 s
    product P
    limit A <= 0.5 mol/L
    """
  with_tool(() => {
    outcome = run_command("--csv -", input: input)
    expect outcome.exit_code == 0 and outcome.stdout == """
      time_s,temperature_K,volume_L,c:A,c:P,through_mol:make,within_limit,best_stop
      0,300,4,0.25,0.375,0,true,true

      """
    expect not outcome.stderr.contains("By then")
  })
}

test "a volume or an amount that overflows gives no results" with scenarios {
  with_tool(() => {
    for lines in [
      "volume 1e308 L\nadd more: 1e308 L at 1 s",
      "volume 1e-300 L\nadd seed: 0 L at 1 s; B 1e300 mol",
      "volume 1e300 L\nspecies D N2 1e300 mol/L",
    ] {
      outcome = run_with("limit C <= 1 mol/L\n{lines}")
      expect outcome.exit_code == 3 and outcome.stdout == ""
      expect outcome.stderr.contains("the volume or an amount is too large")
    }
  })
}

test "a reagent is fed into an empty vessel" with scenarios {
  input = """
    species A C4H8
    species P C4H8
    species X C4H8
    reaction make: A -> P; k 1.3e-3
    reaction spoil: P -> X; k 2e-4
    volume 2 L
    add dose: 500 mL from 0 min to 40 min; A 4 mol/L
    temperature 25 C at 0 min
    sample every 20 min until 80 min
    product P
    limit X <= 50% of product
    """
  stdout = """
    Concentrations (mol/L)
    time/min   T/C   V/L          A         P          X  limit
           0  25.0     2          0         0          0  ok
          20  25.0  2.25   0.225032  0.201029  0.0183834  ok
          40  25.0   2.5   0.245088  0.461232  0.0936802  ok
          60  25.0   2.5  0.0515018  0.529798     0.2187  ok <- stop
          80  25.0   2.5  0.0108224  0.451843   0.337335  over

    Material through each reaction (mol)
    reaction  by 60 min  by 80 min
    make        1.87125    1.97294
    spoil       0.54675   0.843337

    Best stop: 60 min, with 1.3245 mol of P.
    The impurity is then 0.2187 mol/L, which meets X <= 50% of product.

    """
  expect_report(input, stdout)
}

test "a fast reaction keeps up with two overlapping flows, on a ramp" with scenarios {
  input = """
    species amine C6H7N 1 mol/L
    species oxide C2H4O
    species mono C8H11NO
    species di C10H15NO2
    reaction first: amine + oxide -> mono; k 1e3 at 25 C Ea 40 kJ/mol
    reaction second: mono + oxide -> di; k 42 at 25 C Ea 60 kJ/mol
    volume 4000 L
    add dose: 1000 L from 0 min to 120 min; oxide 5 mol/L
    add rinse: 200 L from 60 min to 150 min
    temperature 20 C at 0 min
    temperature 40 C at 60 min
    sample every 40 min until 2 h
    product mono
    limit di <= 10% of product
    """
  stdout = """
    Concentrations (mol/L)
    time/min   T/C      V/L       amine        oxide      mono          di  limit
           0  20.0     4000           1            0         0           0  ok
          40  33.3  4333.33    0.543572  1.83505e-07  0.374394  0.00511066  ok
          80  40.0  4711.11    0.178448  3.12714e-07   0.63367   0.0369386  ok <- stop
         120  40.0  5133.33  0.00238627  1.63424e-06  0.579645     0.19719  over

    Material through each reaction (mol)
    reaction  by 80 min  by 120 min
    first       3159.31     3987.75
    second      174.022     1012.24

    Best stop: 80 min, with 2985.29 mol of mono.
    The impurity is then 0.0369386 mol/L, which meets di <= 10% of product.
    By then, 66.6667% of dose has gone in.
    By then, 22.2222% of rinse has gone in.

    """
  expect_report(input, stdout)
}

test "a flow of a millisecond counts, and a charge after the last sample doesn't" with scenarios {
  input = """
    species A C4H8 0.5 mol/L
    species P C4H8
    species X C4H8
    reaction make: A -> P; k 0.01
    volume 10 mL
    add first: 10 mL at 0 s; A 0.015 mol; X 0.3 mol/L
    add shot: 20 mL from 70 s to 70.001 s; A 1 mol/L
    add never: 1 L at 1 h; X 1 mol/L
    temperature 25 C at 0 s
    sample every 60 s until 180 s
    product P
    limit X <= 0.1 mol/L
    """
  stdout = """
    Concentrations (mol/L)
    time/s   T/C   V/L         A         P      X  limit
         0  25.0  0.02         1         0   0.15  over
        60  25.0  0.02  0.548812  0.451188   0.15  over
       120  25.0  0.04  0.453864  0.546136  0.075  ok
       180  25.0  0.04  0.249086  0.750914  0.075  ok <- stop

    Material through each reaction (mol)
    reaction   by 180 s
    make      0.0300366

    Best stop: 180 s, with 0.0300366 mol of P.
    The impurity is then 0.075 mol/L, which meets X <= 0.1 mol/L.
    By then, 0% of never has gone in.
    That's the last sample, so a longer batch may give more.

    """
  expect_report(input, stdout)
}

test "a bad addition is refused at its line" with scenarios {
  with_tool(() => {
    limit = "limit C <= 1 mol/L"
    expect run_with("add dose: 1 L from 0 min to 10 min; A 1 mol/L\n{limit}") == CommandResult {
      exit_code: 1,
      stderr: "stiff-batch: line 9: an addition needs a 'volume' line, such as 'volume 2 L'\n",
    }

    expect run_with("volume 1 L\nadd dose: 1 L from 1 h to 60 min; A 1 mol/L\n{limit}")
      == CommandResult {
        exit_code: 1,
        stderr: "stiff-batch: line 10: a flow has to end later than it starts\n",
      }
  })
}

test "peroxide decomposes at first order, and is used at twice the rate" with scenarios {
  input = """
    species H2O2 H2O2 2.06 mol/L
    species H2O H2O
    species O2 O2
    reaction decompose: 2 H2O2 -> 2 H2O + O2; k 1e-4; order H2O2 1
    temperature 25 C at 0 min
    sample every 30 min until 2 h
    product O2
    limit H2O <= 1.4 mol/L
    """
  stdout = """
    Concentrations (mol/L)
    time/min   T/C      H2O2       H2O        O2  limit
           0  25.0      2.06         0         0  ok
          30  25.0   1.43721  0.622787  0.311393  ok
          60  25.0   1.00271   1.05729  0.528645  ok
          90  25.0  0.699567   1.36043  0.680217  ok <- stop
         120  25.0  0.488071   1.57193  0.785964  over

    Material through each reaction (mol/L)
    reaction   by 90 min  by 120 min
    decompose   0.680217    0.785964

    Best stop: 90 min, with 0.680217 mol/L of O2.
    The impurity is then 1.36043 mol/L, which meets H2O <= 1.4 mol/L.

    """
  expect_report(input, stdout)
}

test "a base of order 0 is used up without setting the pace, on a ramp" with scenarios {
  input = """
    species aniline C6H5NH2 1 mol/L
    species BnBr C6H5CH2Br 1.13 mol/L
    species base N(C2H5)3 2.4 mol/L
    species mono C6H5NHC7H7
    species di C6H5N(C7H7)2
    species salt HN(C2H5)3Br
    reaction alkylate: aniline + BnBr + base -> mono + salt; k 1e-4 at 25 C Ea 50 kJ/mol; order base 0
    reaction overreact: mono + BnBr + base -> di + salt; A 1.1e7 Ea 70 kJ/mol; order base 0
    temperature 25 C at 0 min
    temperature 60 C at 30 min
    sample every 20 min until 100 min
    product mono
    limit di <= 8% of product
    """
  stdout = """
    Concentrations (mol/L)
    time/min   T/C   aniline      BnBr     base      mono         di      salt  limit
           0  25.0         1      1.13      2.4         0          0         0  ok
          20  48.3  0.758368  0.885103   2.1551  0.238368  0.0032644  0.244897  ok
          40  60.0  0.423512  0.518284  1.78828  0.541259  0.0352286  0.611716  ok <- stop
          60  60.0  0.279056  0.338708  1.60871  0.650595  0.0703484  0.791292  over
          80  60.0  0.209651   0.24234  1.51234  0.693039  0.0973109   0.88766  over
         100  60.0   0.16997  0.182004    1.452  0.712065   0.117965  0.947996  over

    Material through each reaction (mol/L)
    reaction   by 40 min  by 100 min
    alkylate    0.576488     0.83003
    overreact  0.0352286    0.117965

    Best stop: 40 min, with 0.541259 mol/L of mono.
    The impurity is then 0.0352286 mol/L, which meets di <= 8% of product.

    """
  expect_report(input, stdout)
}

test "an order covers a species that's named twice, and may be a catalyst's" with scenarios {
  input = """
    species A C2H4 1 mol/L
    species H+ H^+ 0.2 mol/L
    species P C4H8
    species Q C4H8
    reaction pair: A + A + H+ -> P + H+; k 0.01; order H+ 2; order A 1
    reaction shift: P -> Q; k 3e-4; order P 2
    temperature 40 C at 0 min
    sample every 15 min until 1 h
    product P
    limit Q <= 0.07 mol/L
    """
  stdout = """
    Concentrations (mol/L)
    time/min   T/C          A   H+         P           Q  limit
           0  40.0          1  0.2         0           0  ok
          15  40.0   0.486752  0.2  0.249806  0.00681754  ok
          30  40.0   0.236928  0.2  0.348868   0.0326682  ok
          45  40.0   0.115325  0.2  0.373633   0.0687044  ok <- stop
          60  40.0  0.0561348  0.2  0.365977    0.105956  over

    Material through each reaction (mol/L)
    reaction  by 45 min  by 60 min
    pair       0.442337   0.471933
    shift     0.0687044   0.105956

    Best stop: 45 min, with 0.373633 mol/L of P.
    The impurity is then 0.0687044 mol/L, which meets Q <= 0.07 mol/L.

    """
  expect_report(input, stdout)
}

test "orders work with additions" with scenarios {
  input = """
    species A C2H4 1 mol/L
    species B H2O 1.5 mol/L
    species P C2H6O
    species D C4H10O
    reaction hydrate: A + B -> P; k 5e-4; order B 0
    reaction ether: P + A -> D; k 2e-4
    volume 2 L
    add dose: 1 L from 10 min to 70 min; A 1.06 mol/L
    add rinse: 500 mL at 40 min
    temperature 25 C at 0 min
    sample every 20 min until 80 min
    product P
    limit D <= 10% of product
    """
  stdout = """
    Concentrations (mol/L)
    time/min   T/C      V/L         A         B         P          D  limit
           0  25.0        2         1       1.5         0          0  ok
          20  25.0  2.16667  0.548933  0.964048  0.385453  0.0351148  ok <- stop
          40  25.0        3  0.278485  0.497386  0.440379  0.0622346  over
          60  25.0  3.33333  0.198367  0.314632  0.504104  0.0812647  over
          80  25.0      3.5  0.120744  0.201615  0.557514  0.0980138  over

    Material through each reaction (mol)
    reaction  by 20 min  by 80 min
    hydrate     0.91123    2.29435
    ether      0.076082   0.343048

    Best stop: 20 min, with 0.835148 mol of P.
    The impurity is then 0.0351148 mol/L, which meets D <= 10% of product.
    By then, 16.6667% of dose has gone in.
    By then, 0% of rinse has gone in.

    """
  expect_report(input, stdout)
}

test "a bad order is refused at its line" with scenarios {
  (ending, message) = each(
    ("-> P; k 1e-3; order P 1", "'P' can't have an order, since it isn't on the left"),
    ("-> P; k 1e-3; order B 1; order B 1", "'B' already has an order"),
    ("-> P; k 1e-3; order B 0.5", "'0.5' isn't an order, which is a whole number from 0 to 65,535"),
    (
      "<=> P; k 1e-3; reverse k 1e-5; order B 2",
      "a reaction with <=> can't have orders, so write it as two with ->",
    ),
  )
  input = """
    species A C2H4 1 mol/L
    species B H2O 2 mol/L
    species P C2H6O
    reaction fine: P -> A + B; k 1e-5; order P 2
    reaction hydrate: A + B {ending}
    temperature 25 C at 0 min
    sample at 1 h
    product P
    limit A <= 0.5 mol/L
    """
  expect_refusal(input, "line 5: {message}")
}

// A = exp(-t / 1000 s) until the base is gone, at 511 s. After the charge it goes on from 0.6.
test "a reaction waits for more of a base of order 0, but not for a catalyst" with scenarios {
  input = """
    species A C2H5Br 1 mol/L
    species base NH3 0.4 mol/L
    species cat Pt
    species P C2H4
    species salt NH4Br
    reaction make: A + base + cat -> P + salt + cat; k 1e-3; order base 0; order cat 0
    volume 1 L
    add more: 0 L at 20 min; base 0.5 mol
    temperature 25 C at 0 min
    sample every 15 min until 1 h
    product P
    limit salt <= 0.8 mol/L
    """
  with_tool(() => {
    outcome = run_command("--no-steps -", input: input)
    expect outcome.exit_code == 0 and outcome.stdout.cut_text("\n\n").0 == """
      Concentrations (mol/L)
      time/min   T/C  V/L         A       base  cat         P      salt  limit
             0  25.0    1         1        0.4    0         0         0  ok
            15  25.0    1       0.6          0    0       0.4       0.4  ok
            30  25.0    1  0.329287   0.229287    0  0.670713  0.670713  ok <- stop
            45  25.0    1  0.133878  0.0338781    0  0.866122  0.866122  over
            60  25.0    1       0.1          0    0       0.9       0.9  over
      """
  })
}

test "a # for a triple bond is refused, and isn't taken for a comment" with scenarios {
  input = """
    # C#N is a nitrile.
    species MeO- CH3O^- 2 mol/L
    species ArBr BrC6H4C#N 1 mol/L
    species ArOMe CH3OC6H4C#N
    species Br- Br^-
    reaction snar: ArBr + MeO- -> ArOMe + Br-; k 1e-3
    temperature 25 C at 0 s
    sample every 30 min until 1 h
    product ArOMe
    limit ArBr <= 0.05 mol/L
    """
  expect_refusal(
    input,
    "line 3: '#' can't be part of a word, and a comment needs a space before it",
  )
}

test "a comment may hold anything" with scenarios {
  input = """
    #C#N is a nitrile.
    species MeO- CH3O^- 2 mol/L\t# after a tab
    species ArBr BrC6H4CN 1 mol/L # BrC6H4C#N, lot #7
      ## indented
    species ArOMe CH3OC6H4CN #2 mol/L
    species Br- Br^-
    reaction snar: ArBr + MeO- -> ArOMe + Br-; k 1e-3 #; order ArBr 0
    temperature 25 C at 0 s
    sample every 30 min until 1 h #
    product ArOMe
    limit ArBr <= 0.05 mol/L
    """
  stdout = """
    Concentrations (mol/L)
    time/min   T/C     MeO-       ArBr     ArOMe       Br-  limit
           0  25.0        2          1         0         0  over
          30  25.0   1.0901  0.0900958  0.909904  0.909904  over
          60  25.0  1.01385  0.0138511  0.986149  0.986149  ok <- stop

    Material through each reaction (mol/L)
    reaction  by 60 min
    snar       0.986149

    Best stop: 60 min, with 0.986149 mol/L of ArOMe.
    The impurity is then 0.0138511 mol/L, which meets ArBr <= 0.05 mol/L.
    That's the last sample, so a longer batch may give more.

    """
  expect_report(input, stdout)
}

test "a base of order 0 runs out in a fast equilibrium" with scenarios {
  input = """
    species aniline C6H5NH2 1 mol/L
    species BnBr C6H5CH2Br 1 mol/L
    species base N(C2H5)3 0.5 mol/L
    species water H2O 0.1 mol/L
    species monoH+ C6H5NH2C7H7^+
    species mono C6H5NHC7H7
    species di C6H5N(C7H7)2
    species BnOH C7H7OH
    species baseH+ HN(C2H5)3^+
    species Br- Br^-
    reaction alkylate: aniline + BnBr -> monoH+ + Br-; k 1e-4 at 25 C Ea 50 kJ/mol
    reaction deprotonate: monoH+ + base -> mono + baseH+; k 1e9; order base 0
    reaction reprotonate: mono + baseH+ -> monoH+ + base; k 1e9
    reaction overreact: mono + BnBr + base -> di + baseH+ + Br-; k 6e-6 at 25 C Ea 70 kJ/mol
    reaction hydrolyze: BnBr + water + base -> BnOH + baseH+ + Br-; A 2e8 Ea 80 kJ/mol
    temperature 25 C at 0 min
    temperature 60 C at 30 min
    temperature 60 C at 150 min
    temperature 25 C at 180 min
    sample every 15 min until 3 h
    product mono
    limit di + BnOH <= 6% of product
    """
  stdout = """
    Concentrations (mol/L)
    time/min   T/C   aniline      BnBr       base      water     monoH+      mono          di         BnOH    baseH+       Br-  limit
           0  25.0         1         1        0.5        0.1          0         0           0            0         0         0  ok
          15  42.5  0.856573  0.856022   0.372231  0.0998083  0.0162087   0.12686  0.00035901   0.00019172  0.127769  0.143978  ok
          30  60.0  0.608418  0.605001   0.195717  0.0993196  0.0907159   0.29813  0.00273628  0.000680378  0.304283  0.394999  ok
          45  60.0  0.419299  0.413095  0.0825807  0.0989781   0.169486  0.406033  0.00518241    0.0010219  0.417419  0.586905  ok
          60  60.0  0.320519  0.313339  0.0289714  0.0988788   0.215632   0.45779  0.00605855    0.0011212  0.471029  0.686661  ok
          75  60.0  0.259749  0.252375      trace  0.0988605   0.247625  0.486391  0.00623477   0.00113952       0.5  0.747625  ok <- stop
          90  60.0  0.218548  0.211174      trace  0.0988605   0.288826  0.486391  0.00623477   0.00113952       0.5  0.788826  ok
         105  60.0  0.188771  0.181397      trace  0.0988605   0.318603  0.486391  0.00623477   0.00113952       0.5  0.818603  ok
         120  60.0  0.166245  0.158871      trace  0.0988605   0.341129  0.486391  0.00623477   0.00113952       0.5  0.841129  ok
         135  60.0  0.148609  0.141235      trace  0.0988605   0.358765  0.486391  0.00623477   0.00113952       0.5  0.858765  ok
         150  60.0  0.134427  0.127053      trace  0.0988605   0.372947  0.486391  0.00623477   0.00113952       0.5  0.872947  ok
         165  42.5   0.12675  0.119376      trace  0.0988605   0.380624  0.486391  0.00623477   0.00113952       0.5  0.880624  ok
         180  25.0  0.124267  0.116893      trace  0.0988605   0.383107  0.486391  0.00623477   0.00113952       0.5  0.883107  ok

    Material through each reaction (mol/L)
    reaction       by 75 min  by 180 min
    alkylate        0.740251    0.875733
    deprotonate  5.51169e+11  2.0833e+12
    reprotonate  5.51169e+11  2.0833e+12
    overreact     0.00623477  0.00623477
    hydrolyze     0.00113952  0.00113952

    Best stop: 75 min, with 0.486391 mol/L of mono.
    The impurity is then 0.00737429 mol/L, which meets di + BnOH <= 6% of product.

    """
  expect_report(input, stdout)
}

test "a fed reactant of order 0 builds up, at the tolerances for checking a result" with scenarios {
  input = """
    species A C2H4 1 mol/L
    species B C3H6
    species P C5H10
    reaction r: A + B -> P; k 0.01; order B 0
    temperature 25 C at 0 s
    volume 1 L
    add dose: 1 L from 0 h to 2 h; B 2 mol/L
    sample every 1 h until 90 min
    product P
    limit B <= 0.01 mol/L
    """
  stdout = """
    Concentrations (mol/L)
    time/min   T/C   V/L            A           B         P  limit
           0  25.0     1            1           0         0  ok
          60  25.0   1.5   0.00681258  0.00681258  0.659854  ok <- stop
          90  25.0  1.75  8.89333e-11    0.285714  0.571429  over

    Material through each reaction (mol)
    reaction  by 60 min  by 90 min
    r          0.989781          1

    Best stop: 60 min, with 0.989781 mol of P.
    The impurity is then 0.00681258 mol/L, which meets B <= 0.01 mol/L.
    By then, 50% of dose has gone in.

    """
  expect_report(input, stdout, options: "--rtol 1e-10 --atol 1e-40")
}

test "a reactant of order 0 builds up between fast reactions, on a ramp" with scenarios {
  input = """
    species A CH2
    species B CH2 1 mol/L
    reaction slow: A -> B; k 1e5; order A 0
    reaction fast: A -> B; k 1e10
    reaction back: B -> A; k 1e4 at 25 C Ea 70 kJ/mol
    temperature 25 C at 0 min
    temperature 76 C at 45 min
    sample every 30 min until 1 h
    product A
    limit B <= 1 mol/L
    """
  stdout = """
    Concentrations (mol/L)
    time/min   T/C            A         B  limit
           0  25.0            0         1  ok
          30  59.0  8.00225e-06  0.999992  ok
          60  76.0   5.1843e-05  0.999948  ok <- stop

    Material through each reaction (mol/L)
    reaction    by 60 min
    slow        2.763e+08
    fast      7.14036e+08
    back      9.90336e+08

    Best stop: 60 min, with 5.1843e-05 mol/L of A.
    The impurity is then 0.999948 mol/L, which meets B <= 1 mol/L.
    That's the last sample, so a longer batch may give more.

    """
  expect_report(input, stdout)
}

test "a catalyst that dies in a cycle of order 0 gives no results" with scenarios {
  input = """
    species S     C2H4  1 mol/L
    species P     C2H4
    species cat   Pd    0.001 mol/L
    species catS  PdC2H4
    species dead  Pd
    reaction bind:    cat + S -> catS;  k 1e-4; order cat 0
    reaction release: catS -> cat + P;  k 1; order catS 0
    reaction die:     cat -> dead;      k 1
    temperature 25 C at 0 s
    sample every 1 h until 2 h
    product P
    limit S <= 1 mol/L
    """
  arguments = each("--no-steps -", "--no-steps --atol 1e-40 -")
  with_tool(() => {
    outcome = run_command(arguments, input: input)
    expect outcome.exit_code == 3 and outcome.stdout == ""
    expect outcome.stderr.contains("a cycle of order 0 is running on next to nothing")
  })
}

test "an empty cycle of order 0 waits for its catalyst" with scenarios {
  input = """
    species S C2H4 1 mol/L
    species P C2H4
    species cat Pd
    species catS PdC2H4
    reaction bind: cat + S -> catS; k 1e-4; order cat 0
    reaction release: catS -> cat + P; k 1; order catS 0
    temperature 25 C at 0 s
    volume 1 L
    add catalyst: 0 L at 90 min; cat 0.001 mol
    sample every 1 h until 3 h
    product P
    limit S <= 0.7 mol/L
    """
  stdout = """
    Concentrations (mol/L)
    time/min   T/C  V/L         S         P    cat   catS  limit
           0  25.0    1         1         0      0      0  over
          60  25.0    1         1         0      0      0  over
         120  25.0    1   0.83527   0.16473  0.001  trace  over
         180  25.0    1  0.582748  0.417252  0.001  trace  ok <- stop

    Material through each reaction (mol)
    reaction  by 180 min
    bind        0.417252
    release     0.417252

    Best stop: 180 min, with 0.417252 mol of P.
    The impurity is then 0.582748 mol/L, which meets S <= 0.7 mol/L.
    That's the last sample, so a longer batch may give more.

    """
  expect_report(input, stdout)
}
