import server/scenarios { run_command }
import ./main { expect_report, with_tool }

test "a catalyst that dies in a cycle of order 0 gives no results" with scenarios {
  input = """
    species S     C2H4  1 mol/L
    species P     C2H4
    species cat   Pd    0.001 mol/L
    species catS  PdC2H4
    species dead  Pd
    reaction bind:    cat + S -> catS;  k 1e-4; order cat 0
    reaction release: catS -> cat + P;  k 1; order catS 0
    reaction die:     cat -> dead;      k 1
    temperature 25 C at 0 s
    sample every 1 h until 2 h
    product P
    limit S <= 1 mol/L
    """
  arguments = each("--no-steps -", "--no-steps --atol 1e-40 -")
  with_tool(() => {
    outcome = run_command(arguments, input: input)
    expect outcome.exit_code == 3 and outcome.stdout == ""
    expect outcome.stderr.contains("a cycle of order 0 is running on next to nothing")
  })
}

test "an empty cycle of order 0 waits for its catalyst" with scenarios {
  input = """
    species S C2H4 1 mol/L
    species P C2H4
    species cat Pd
    species catS PdC2H4
    reaction bind: cat + S -> catS; k 1e-4; order cat 0
    reaction release: catS -> cat + P; k 1; order catS 0
    temperature 25 C at 0 s
    volume 1 L
    add catalyst: 0 L at 90 min; cat 0.001 mol
    sample every 1 h until 3 h
    product P
    limit S <= 0.7 mol/L
    """
  stdout = """
    Concentrations (mol/L)
    time/min   T/C  V/L         S         P    cat   catS  limit
           0  25.0    1         1         0      0      0  over
          60  25.0    1         1         0      0      0  over
         120  25.0    1   0.83527   0.16473  0.001  trace  over
         180  25.0    1  0.582748  0.417252  0.001  trace  ok <- stop

    Material through each reaction (mol)
    reaction  by 180 min
    bind        0.417252
    release     0.417252

    Best stop: 180 min, with 0.417252 mol of P.
    The impurity is then 0.582748 mol/L, which meets S <= 0.7 mol/L.
    That's the last sample, so a longer batch may give more.

    """
  expect_report(input, stdout)
}
