// Runs the command, for its report, its options and its exit codes. main_additions.tests and
// main_orders.tests go on from here.

import server/scenarios { CommandResult, run_command, write_file }

// A = exp(-2t), B = 2 (exp(-t) - exp(-2t)) and C = (1 - exp(-t))^2.
const series = """
  species A C4H8 1 mol/L
  species B C4H8
  species C C4H8
  reaction make: A -> B; k 2
  reaction spoil: B -> C; k 1
  temperature 25 C at 0 s
  sample every 0.25 s until 1 s
  product B
  """

pub fn run_with(lines: Str, arguments: Str = "-") -> CommandResult {
  run_command(arguments, input: "{series}\n{lines}")
}

pub fn with_tool(scene: fn()) {
  files: [(Str, [u8])] = [("binary", [255])]
  scenarios.run(main, autostart: false, files: files, scene)
}

// Expects this whole report, and nothing on standard error. The count of steps is left out, since
// it changes whenever the solver is tuned.
pub fn expect_report(input: Str, stdout: Str, options: Str = "") {
  with_tool(() => {
    expect run_command("--no-steps {options} -", input: input)
      == CommandResult { exit_code: 0, stdout }
  })
}

// Expects this message, and no results.
pub fn expect_refusal(input: Str, message: Str) {
  with_tool(() => {
    expect run_command("--no-steps -", input: input)
      == CommandResult { exit_code: 1, stderr: "stiff-batch: {message}\n" }
  })
}

test "the report has the curves, the extents and the stop" with scenarios {
  with_tool(() => {
    outcome = run_with("limit C <= 0.2 mol/L")
    expect outcome.exit_code == 0 and outcome.stderr == ""
    sections = outcome.stdout.split_text("\n\n").map(section => "{section}")
    expect sections[0] == """
      Concentrations (mol/L)
      time/s   T/C         A         B          C  limit
           0  25.0         1         0          0  ok
        0.25  25.0  0.606531   0.34454  0.0489291  ok
         0.5  25.0  0.367879  0.477302   0.154818  ok <- stop
        0.75  25.0   0.22313  0.498473   0.278397  over
           1  25.0  0.135335  0.465088   0.399576  over
      """
    expect sections.has("""
      Material through each reaction (mol/L)
      reaction  by 0.5 s    by 1 s
      make      0.632121  0.864665
      spoil     0.154818  0.399576
      """)
    expect sections.last() == """
      Best stop: 0.5 s, with 0.477302 mol/L of B.
      The impurity is then 0.154818 mol/L, which meets C <= 0.2 mol/L.

      """
  })
}

test "a recipe with no volume is reported in mol/L" with scenarios {
  input = """
    species A C4H8 1 mol/L
    species P C4H8
    species X C4H8
    reaction make: A -> P; k 1.2e-3
    reaction spoil: P -> X; k 2e-4
    temperature 25 C at 0 min
    sample every 20 min until 60 min
    product P
    limit X <= 20% of product
    """
  stdout = """
    Concentrations (mol/L)
    time/min   T/C          A         P         X  limit
           0  25.0          1         0         0  ok
          20  25.0   0.236928   0.65964  0.103432  ok <- stop
          40  25.0  0.0561348  0.675178  0.268687  over
          60  25.0  0.0132999  0.568143  0.418557  over

    Material through each reaction (mol/L)
    reaction  by 20 min  by 60 min
    make       0.763072     0.9867
    spoil      0.103432   0.418557

    Best stop: 20 min, with 0.65964 mol/L of P.
    The impurity is then 0.103432 mol/L, which meets X <= 20% of product.

    """
  expect_report(input, stdout)
}

test "a recipe is read from a file, and a long batch is reported in hours" with scenarios {
  input = """
    species A C4H8 1 mol/L
    species H+ H^+ 0.01 mol/L
    species AH+ C4H9^+
    species P (C4H8)2
    species tar (C4H8)3
    reaction protonate: A + H+ <=> AH+; k 1e9; reverse k 1e10
    reaction dimerize: AH+ + A -> P + H+; k 0.024 at 298.15 K Ea 12 kcal/mol
    reaction degrade: 3 P -> 2 tar; A 1.3e7 Ea 80 kJ/mol
    temperature 25 C at 0 h
    temperature 25 C at 8 h
    temperature 50 C at 8 h
    sample every 4 h until 18 h
    product P
    limit tar + A <= 80% of product
    """
  stdout = """
    Concentrations (mol/L)
    time/h   T/C          A          H+          AH+         P          tar  limit
         0  25.0          1        0.01            0         0            0  over
         4  25.0   0.609009  0.00942595  0.000574049  0.195195  8.78715e-06  over
         8  50.0   0.434984  0.00958315  0.000416852  0.282206  6.25599e-05  over
        12  50.0   0.181151  0.00982207  0.000177928  0.406033   0.00220163  ok
        16  50.0   0.113861  0.00988742  0.000112579  0.434723   0.00552683  ok
        18  50.0  0.0959696  0.00990494  9.50573e-05  0.440911   0.00737131  ok <- stop

    Material through each reaction (mol/L)
    reaction            by 18 h
    protonate (net)    0.452063
    dimerize           0.451968
    degrade          0.00368566

    Best stop: 18 h, with 0.440911 mol/L of P.
    The impurity is then 0.103341 mol/L, which meets tar + A <= 80% of product.
    That's the last sample, so a longer batch may give more.

    """
  with_tool(() => {
    write_file("batch.txt", input)
    expect run_command("--no-steps batch.txt") == CommandResult { exit_code: 0, stdout }
  })
}

test "the advice follows the limit" with scenarios {
  with_tool(() => {
    expect run_with("limit C <= 9 mol/L").stdout.contains("Best stop: 0.75 s,")
    expect run_with("limit C <= 15% of product").stdout.contains("Best stop: 0.25 s,")
    expect run_with("limit C <= 0 mol/L").stdout.contains("That's the start")
    expect run_with("limit A <= 0.2 mol/L").stdout.contains("That's the last sample")

    hopeless = run_with("limit A + C <= 0.5 mol/L")
    expect hopeless.exit_code == 0 and not hopeless.stdout.contains("stop")
    expect hopeless.stdout.ends_with(
      "No sampled time meets the impurity limit, A + C <= 0.5 mol/L.\n"
    )
  })
}

test "the stop is the start if every later sample is over the limit" with scenarios {
  input = """
    species A C4H8 1 mol/L
    species P C4H8
    species X C4H8
    reaction make: A -> P; k 2e-3
    reaction spoil: A -> X; k 1e-3
    temperature 25 C at 0 s
    sample every 10 min until 20 min
    product P
    limit X <= 10% of product
    """
  stdout = """
    Concentrations (mol/L)
    time/min   T/C          A         P         X  limit
           0  25.0          1         0         0  ok <- stop
          10  25.0   0.165299  0.556467  0.278234  over
          20  25.0  0.0273237  0.648451  0.324225  over

    Material through each reaction (mol/L)
    reaction  by 0 min  by 20 min
    make             0   0.648451
    spoil            0   0.324225

    Best stop: 0 min, with 0 mol/L of P.
    The impurity is then 0 mol/L, which meets X <= 10% of product.
    That's the start: no later sample within the limit has more product.

    """
  expect_report(input, stdout)
}

test "a sample that's barely over the limit is too close to call, and isn't the stop"
    with scenarios {
  input = """
    species A C4H8 1 mol/L
    species P C4H8
    species X N2 0.10000000005 mol/L
    reaction make: A -> P; k 1e-3
    temperature 25 C at 0 s
    sample every 5 min until 10 min
    product P
    limit X <= 0.1 mol/L
    """
  stdout = """
    Concentrations (mol/L)
    time/s   T/C         A         P    X  limit
         0  25.0         1         0  0.1  over
       300  25.0  0.740818  0.259182  0.1  over
       600  25.0  0.548812  0.451188  0.1  over

    Material through each reaction (mol/L)
    reaction  by 600 s
    make      0.451188

    No sampled time meets the impurity limit, X <= 0.1 mol/L.
    Too close to call: 600 s, with 0.451188 mol/L of P.
    It's over the limit by a part in a billion or less, which may be only rounding.

    """
  expect_report(input, stdout)
}

test "a reversible reaction shows its net amount, and what's under --atol is a trace"
    with scenarios {
  with_tool(() => {
    // `swap` runs backward until there are three X to each Y, and `leak` makes 3e-25 mol/L of Z.
    lines = """
      species X N2
      species Y N2 4 mol/L
      species Z N2
      reaction swap: X <=> Y; k 1e9; reverse k 3e9
      reaction leak: Z <=> X; k 0; reverse k 1e-25
      limit Z <= 1 mol/L
      """
    output = run_with(lines).stdout
    expect output.contains("  0  4      0  ok\n") and output.contains("  3  1  trace  ok <- stop\n")
    expect output.contains("""
      reaction    by 0.75 s    by 1 s
      make          0.77687  0.864665
      spoil        0.278397  0.399576
      swap (net)         -3        -3
      leak (net)      trace     trace
      """)
    expect output.contains("The impurity is then trace mol/L")

    finer = run_with(lines, "- --atol 1e-30").stdout
    expect finer.contains("leak (net)  -2.25e-25    -3e-25") and not finer.contains("trace")
  })
}

test "--csv has a row for each sample, and keeps the advice apart" with scenarios {
  with_tool(() => {
    outcome = run_with("limit C <= 0.2 mol/L\nspecies 1,4-dioxane C4H8O2 9 mol/L", "- --csv")
    rows = outcome.stdout.lines()
    expect rows.size == 6
    expect rows[0]
      == `time_s,temperature_K,c:A,c:B,c:C,"c:1,4-dioxane",`
        + "through:make,through:spoil,within_limit,best_stop"
    expect rows[1] == "0,298.15,1,0,0,9,0,0,true,false"
    expect rows[3].starts_with("0.5,298.15,0.3678794") and rows[3].ends_with(",true,true")
    expect rows[4].ends_with(",false,false")
    expect outcome.stderr.starts_with("Best stop: 0.5 s,") and outcome.stderr.ends_with("mol/L.\n")
  })
}

test "--csv follows a ramp, and quotes a name that has a comma" with scenarios {
  input = """
    species A C4H8 1 mol/L
    species P C4H8 0.25 mol/L
    species 1,4-dioxane C4H8O2 9 mol/L
    reaction make: A -> P; k 0
    temperature 300 K at 0 s
    temperature 320 K at 1 min
    sample every 30 s until 1 min
    product P
    limit A <= 1 mol/L
    """
  stdout = """
    time_s,temperature_K,c:A,c:P,"c:1,4-dioxane",through:make,within_limit,best_stop
    0,300,1,0.25,9,0,true,true
    30,310,1,0.25,9,0,true,false
    60,320,1,0.25,9,0,true,false

    """
  stderr = """
    Best stop: 0 s, with 0.25 mol/L of P.
    The impurity is then 1 mol/L, which meets A <= 1 mol/L.
    That's the start: no later sample within the limit has more product.

    """
  with_tool(() => {
    expect run_command("--csv -", input: input) == CommandResult { exit_code: 0, stdout, stderr }
  })
}

test "--no-steps leaves out the line of steps and the blank line after it" with scenarios {
  with_tool(() => {
    limit = "limit C <= 0.2 mol/L"
    full = run_with(limit).stdout
    steps = full.lines().first_where(line => line.starts_with("Solver steps: "))
      else panic("the steps aren't reported")
    expect run_with(limit, "--no-steps -").stdout == full.replace("{steps}\n\n", "")
    expect run_with(limit, "--no-steps --csv -") == run_with(limit, "--csv -")
  })
}

fn steps_kept(arguments: Str) -> Int {
  output = run_with("limit C <= 1 mol/L", arguments).stdout
  (_, some(rest)) = output.cut_text("Solver steps: ") else panic("the steps aren't reported")
  rest.cut(' ').0.to_int() else panic("the steps aren't a number")
}

test "an option that's left out has the default that README.md gives" with scenarios {
  with_tool(() => {
    help = run_command("--help").stdout
    for (option, value) in [("--rtol", "1e-8"), ("--atol", "1e-20"), ("--max-steps", "1000000")] {
      expect help.lines()
        .any(line => line.contains(option) and line.ends_with("({value} by default)"))
    }
  })
}

test "each option reaches the code that it's for" with scenarios {
  with_tool(() => {
    expect steps_kept("- --rtol 1e-3") < steps_kept("-") < steps_kept("- --rtol 1e-11")
    expect steps_kept("- --atol 1e-3") < steps_kept("-")
    expect run_with("limit C <= 1 mol/L", "- --max-steps 3").stderr
      .contains("line 7: this many samples")
  })
}

test "a comment may hold anything" with scenarios {
  input = """
    #C#N is a nitrile.
    species MeO- CH3O^- 2 mol/L\t# after a tab
    species ArBr BrC6H4CN 1 mol/L # BrC6H4C#N, lot #7
      ## indented
    species ArOMe CH3OC6H4CN #2 mol/L
    species Br- Br^-
    reaction snar: ArBr + MeO- -> ArOMe + Br-; k 1e-3 #; order ArBr 0
    temperature 25 C at 0 s
    sample every 30 min until 1 h #
    product ArOMe
    limit ArBr <= 0.05 mol/L
    """
  stdout = """
    Concentrations (mol/L)
    time/min   T/C     MeO-       ArBr     ArOMe       Br-  limit
           0  25.0        2          1         0         0  over
          30  25.0   1.0901  0.0900958  0.909904  0.909904  over
          60  25.0  1.01385  0.0138511  0.986149  0.986149  ok <- stop

    Material through each reaction (mol/L)
    reaction  by 60 min
    snar       0.986149

    Best stop: 60 min, with 0.986149 mol/L of ArOMe.
    The impurity is then 0.0138511 mol/L, which meets ArBr <= 0.05 mol/L.
    That's the last sample, so a longer batch may give more.

    """
  expect_report(input, stdout)
}

test "a # for a triple bond is refused, and isn't taken for a comment" with scenarios {
  input = """
    # C#N is a nitrile.
    species MeO- CH3O^- 2 mol/L
    species ArBr BrC6H4C#N 1 mol/L
    species ArOMe CH3OC6H4C#N
    species Br- Br^-
    reaction snar: ArBr + MeO- -> ArOMe + Br-; k 1e-3
    temperature 25 C at 0 s
    sample every 30 min until 1 h
    product ArOMe
    limit ArBr <= 0.05 mol/L
    """
  expect_refusal(
    input,
    "line 3: '#' can't be part of a word, and a comment needs a space before it",
  )
}

test "a refused recipe prints no results" with scenarios {
  with_tool(() => {
    expect run_with("reaction grow: A -> 2 B; k 1") == CommandResult {
      exit_code: 1,
      stderr: "stiff-batch: line 9: 'grow' doesn't balance: the count of C is 4 on the left and 8 on the right\n",
    }

    expect run_command("binary")
      == CommandResult { exit_code: 1, stderr: "stiff-batch: the recipe isn't UTF-8 text\n" }
  })
}

test "a reaction whose atoms balance is refused if its charges don't" with scenarios {
  input = """
    species Fe2 [Fe(CN)6]^4- 0.1 mol/L
    species Fe3 [Fe(CN)6]^3-
    species Br2 Br2 0.1 mol/L
    species Br- Br^-
    reaction oxidize: Fe2 + Br2 -> Fe3 + 2 Br-; k 1
    temperature 25 C at 0 s
    sample at 1 min
    product Fe3
    limit Br2 <= 1 mol/L
    """
  expect_refusal(
    input,
    "line 5: 'oxidize' doesn't balance: the charge is -4 on the left and -5 on the right",
  )
}

test "a bad command line exits with 2, and a solver that gives up with 3" with scenarios {
  with_tool(() => {
    for arguments in ["", "missing", "- --rtol 0", "- --atol 0", "- --max-steps 0"] {
      expect run_command(arguments).exit_code == 2
    }

    short = run_with("limit C <= 1 mol/L", "- --max-steps 10")
    expect short.exit_code == 3 and short.stdout == "" and short.stderr.contains("out of steps")

    overflow = run_with("limit C <= 1 mol/L\nreaction r: A -> B; k 1 at 1 K Ea 900 kJ/mol")
    expect overflow.exit_code == 3 and overflow.stderr.contains("too large to compute")
  })
}

test "a run that's out of steps prints no results" with scenarios {
  input = """
    species A C4H8 1 mol/L
    species P C4H8
    reaction make: A -> P; k 1e-3
    temperature 25 C at 0 s
    sample at 1 h
    product P
    limit A <= 1 mol/L
    """
  with_tool(() => {
    outcome = run_command("--max-steps 10 -", input: input)
    expect outcome.exit_code == 3 and outcome.stdout == ""
    expect outcome.stderr.contains("it ran out of steps")
  })
}
