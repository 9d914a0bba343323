// Runs the command, for its report, its options and its exit codes. main_additions.tests and
// main_orders.tests go on from here.

import server/scenarios { CommandResult, run_command }

// A = exp(-2t), B = 2 (exp(-t) - exp(-2t)) and C = (1 - exp(-t))^2.
const series = """
  species A C4H8 1 mol/L
  species B C4H8
  species C C4H8
  reaction make: A -> B; k 2
  reaction spoil: B -> C; k 1
  temperature 25 C at 0 s
  sample every 0.25 s until 1 s
  product B
  """

pub fn run_with(lines: Str, arguments: Str = "-") -> CommandResult {
  run_command(arguments, input: "{series}\n{lines}")
}

pub fn with_tool(scene: fn()) {
  files: [(Str, [u8])] = [("binary", [255])]
  scenarios.run(main, autostart: false, files: files, scene)
}

// Expects this whole report, and nothing on standard error. The count of steps is left out, since
// it changes whenever the solver is tuned.
pub fn expect_report(input: Str, stdout: Str, options: Str = "") {
  with_tool(() => {
    expect run_command("--no-steps {options} -", input: input)
      == CommandResult { exit_code: 0, stdout }
  })
}

// Expects this message, and no results.
pub fn expect_refusal(input: Str, message: Str) {
  with_tool(() => {
    expect run_command("--no-steps -", input: input)
      == CommandResult { exit_code: 1, stderr: "stiff-batch: {message}\n" }
  })
}

test "the report has the curves, the extents and the stop" with scenarios {
  with_tool(() => {
    outcome = run_with("limit C <= 0.2 mol/L")
    expect outcome.exit_code == 0 and outcome.stderr == ""
    sections = outcome.stdout.split_text("\n\n").map(section => "{section}")
    expect sections[0] == """
      Concentrations (mol/L)
      time/s   T/C         A         B          C  limit
           0  25.0         1         0          0  ok
        0.25  25.0  0.606531   0.34454  0.0489291  ok
         0.5  25.0  0.367879  0.477302   0.154818  ok <- stop
        0.75  25.0   0.22313  0.498473   0.278397  over
           1  25.0  0.135335  0.465088   0.399576  over
      """
    expect sections.has("""
      Material through each reaction (mol/L)
      reaction  by 0.5 s    by 1 s
      make      0.632121  0.864665
      spoil     0.154818  0.399576
      """)
    expect sections.last() == """
      Best stop: 0.5 s, with 0.477302 mol/L of B.
      The impurity is then 0.154818 mol/L, which meets C <= 0.2 mol/L.

      """
  })
}

test "a recipe with no volume is reported in mol/L" with scenarios {
  input = """
    species A C4H8 1 mol/L
    species P C4H8
    species X C4H8
    reaction make: A -> P; k 1.2e-3
    reaction spoil: P -> X; k 2e-4
    temperature 25 C at 0 min
    sample every 20 min until 60 min
    product P
    limit X <= 20% of product
    """
  stdout = """
    Concentrations (mol/L)
    time/min   T/C          A         P         X  limit
           0  25.0          1         0         0  ok
          20  25.0   0.236928   0.65964  0.103432  ok <- stop
          40  25.0  0.0561348  0.675178  0.268687  over
          60  25.0  0.0132999  0.568143  0.418557  over

    Material through each reaction (mol/L)
    reaction  by 20 min  by 60 min
    make       0.763072     0.9867
    spoil      0.103432   0.418557

    Best stop: 20 min, with 0.65964 mol/L of P.
    The impurity is then 0.103432 mol/L, which meets X <= 20% of product.

    """
  expect_report(input, stdout)
}

test "the advice follows the limit" with scenarios {
  with_tool(() => {
    expect run_with("limit C <= 9 mol/L").stdout.contains("Best stop: 0.75 s,")
    expect run_with("limit C <= 15% of product").stdout.contains("Best stop: 0.25 s,")
    expect run_with("limit C <= 0 mol/L").stdout.contains("That's the start")
    expect run_with("limit A <= 0.2 mol/L").stdout.contains("That's the last sample")

    hopeless = run_with("limit A + C <= 0.5 mol/L")
    expect hopeless.exit_code == 0 and not hopeless.stdout.contains("stop")
    expect hopeless.stdout.ends_with(
      "No sampled time meets the impurity limit, A + C <= 0.5 mol/L.\n"
    )
  })
}

test "a reversible reaction shows its net amount, and what's under --atol is a trace"
    with scenarios {
  with_tool(() => {
    // `swap` runs backward until there are three X to each Y, and `leak` makes 3e-25 mol/L of Z.
    lines = """
      species X N2
      species Y N2 4 mol/L
      species Z N2
      reaction swap: X <=> Y; k 1e9; reverse k 3e9
      reaction leak: Z <=> X; k 0; reverse k 1e-25
      limit Z <= 1 mol/L
      """
    output = run_with(lines).stdout
    expect output.contains("  0  4      0  ok\n") and output.contains("  3  1  trace  ok <- stop\n")
    expect output.contains("""
      reaction    by 0.75 s    by 1 s
      make          0.77687  0.864665
      spoil        0.278397  0.399576
      swap (net)         -3        -3
      leak (net)      trace     trace
      """)
    expect output.contains("The impurity is then trace mol/L")

    finer = run_with(lines, "- --atol 1e-30").stdout
    expect finer.contains("leak (net)  -2.25e-25    -3e-25") and not finer.contains("trace")
  })
}

test "--csv has a row for each sample, and keeps the advice apart" with scenarios {
  with_tool(() => {
    outcome = run_with("limit C <= 0.2 mol/L\nspecies 1,4-dioxane C4H8O2 9 mol/L", "- --csv")
    rows = outcome.stdout.lines()
    expect rows.size == 6
    expect rows[0]
      == `time_s,temperature_K,c:A,c:B,c:C,"c:1,4-dioxane",`
        + "through:make,through:spoil,within_limit,best_stop"
    expect rows[1] == "0,298.15,1,0,0,9,0,0,true,false"
    expect rows[3].starts_with("0.5,298.15,0.3678794") and rows[3].ends_with(",true,true")
    expect rows[4].ends_with(",false,false")
    expect outcome.stderr.starts_with("Best stop: 0.5 s,") and outcome.stderr.ends_with("mol/L.\n")
  })
}

test "--no-steps leaves out the line of steps and the blank line after it" with scenarios {
  with_tool(() => {
    limit = "limit C <= 0.2 mol/L"
    full = run_with(limit).stdout
    steps = full.lines().first_where(line => line.starts_with("Solver steps: "))
      else panic("the steps aren't reported")
    expect run_with(limit, "--no-steps -").stdout == full.replace("{steps}\n\n", "")
    expect run_with(limit, "--no-steps --csv -") == run_with(limit, "--csv -")
  })
}

fn steps_kept(arguments: Str) -> Int {
  output = run_with("limit C <= 1 mol/L", arguments).stdout
  (_, some(rest)) = output.cut_text("Solver steps: ") else panic("the steps aren't reported")
  rest.cut(' ').0.to_int() else panic("the steps aren't a number")
}

test "each option reaches the code that it's for" with scenarios {
  with_tool(() => {
    expect steps_kept("- --rtol 1e-3") < steps_kept("-") < steps_kept("- --rtol 1e-11")
    expect steps_kept("- --atol 1e-3") < steps_kept("-")
    expect run_with("limit C <= 1 mol/L", "- --max-steps 3").stderr
      .contains("line 7: this many samples")
  })
}

test "a comment may hold anything" with scenarios {
  input = """
    #C#N is a nitrile.
    species MeO- CH3O^- 2 mol/L\t# after a tab
    species ArBr BrC6H4CN 1 mol/L # BrC6H4C#N, lot #7
      ## indented
    species ArOMe CH3OC6H4CN #2 mol/L
    species Br- Br^-
    reaction snar: ArBr + MeO- -> ArOMe + Br-; k 1e-3 #; order ArBr 0
    temperature 25 C at 0 s
    sample every 30 min until 1 h #
    product ArOMe
    limit ArBr <= 0.05 mol/L
    """
  stdout = """
    Concentrations (mol/L)
    time/min   T/C     MeO-       ArBr     ArOMe       Br-  limit
           0  25.0        2          1         0         0  over
          30  25.0   1.0901  0.0900958  0.909904  0.909904  over
          60  25.0  1.01385  0.0138511  0.986149  0.986149  ok <- stop

    Material through each reaction (mol/L)
    reaction  by 60 min
    snar       0.986149

    Best stop: 60 min, with 0.986149 mol/L of ArOMe.
    The impurity is then 0.0138511 mol/L, which meets ArBr <= 0.05 mol/L.
    That's the last sample, so a longer batch may give more.

    """
  expect_report(input, stdout)
}

test "a # for a triple bond is refused, and isn't taken for a comment" with scenarios {
  input = """
    # C#N is a nitrile.
    species MeO- CH3O^- 2 mol/L
    species ArBr BrC6H4C#N 1 mol/L
    species ArOMe CH3OC6H4C#N
    species Br- Br^-
    reaction snar: ArBr + MeO- -> ArOMe + Br-; k 1e-3
    temperature 25 C at 0 s
    sample every 30 min until 1 h
    product ArOMe
    limit ArBr <= 0.05 mol/L
    """
  expect_refusal(
    input,
    "line 3: '#' can't be part of a word, and a comment needs a space before it",
  )
}

test "a refused recipe prints no results" with scenarios {
  with_tool(() => {
    expect run_with("reaction grow: A -> 2 B; k 1") == CommandResult {
      exit_code: 1,
      stderr: "stiff-batch: line 9: 'grow' doesn't balance: the count of C is 4 on the left and 8 on the right\n",
    }

    expect run_command("binary")
      == CommandResult { exit_code: 1, stderr: "stiff-batch: the recipe isn't UTF-8 text\n" }
  })
}

test "a bad command line exits with 2, and a solver that gives up with 3" with scenarios {
  with_tool(() => {
    for arguments in ["", "missing", "- --rtol 0", "- --atol 0", "- --max-steps 0"] {
      expect run_command(arguments).exit_code == 2
    }

    short = run_with("limit C <= 1 mol/L", "- --max-steps 10")
    expect short.exit_code == 3 and short.stdout == "" and short.stderr.contains("out of steps")

    overflow = run_with("limit C <= 1 mol/L\nreaction r: A -> B; k 1 at 1 K Ea 900 kJ/mol")
    expect overflow.exit_code == 3 and overflow.stderr.contains("too large to compute")
  })
}
