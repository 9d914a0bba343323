import random
import server/scenarios { run_command }
import ./helpers { conversion_of, draw_power, feeding, held, is_close, network_of, samples_at }
import ./main { expect_report, with_tool }
import ./network { Reaction, Term }
import ./solver { Batch, Settings, Stuck, run }
import ./tolerance { Tolerance }

test "a catalyst that dies in a cycle of order 0 gives no results" with scenarios {
  input = """
    species S     C2H4  1 mol/L
    species P     C2H4
    species cat   Pd    0.001 mol/L
    species catS  PdC2H4
    species dead  Pd
    reaction bind:    cat + S -> catS;  k 1e-4; order cat 0
    reaction release: catS -> cat + P;  k 1; order catS 0
    reaction die:     cat -> dead;      k 1
    temperature 25 C at 0 s
    sample every 1 h until 2 h
    product P
    limit S <= 1 mol/L
    """
  arguments = each("--no-steps -", "--no-steps --atol 1e-40 -")
  with_tool(() => {
    outcome = run_command(arguments, input: input)
    expect outcome.exit_code == 3 and outcome.stdout == ""
    expect outcome.stderr.contains("a cycle of order 0 is running on next to nothing")
  })
}

test "an empty cycle of order 0 waits for its catalyst" with scenarios {
  input = """
    species S C2H4 1 mol/L
    species P C2H4
    species cat Pd
    species catS PdC2H4
    reaction bind: cat + S -> catS; k 1e-4; order cat 0
    reaction release: catS -> cat + P; k 1; order catS 0
    temperature 25 C at 0 s
    volume 1 L
    add catalyst: 0 L at 90 min; cat 0.001 mol
    sample every 1 h until 3 h
    product P
    limit S <= 0.7 mol/L
    """
  stdout = """
    Concentrations (mol/L)
    time/min   T/C  V/L         S         P    cat   catS  limit
           0  25.0    1         1         0      0      0  over
          60  25.0    1         1         0      0      0  over
         120  25.0    1   0.83527   0.16473  0.001  trace  over
         180  25.0    1  0.582748  0.417252  0.001  trace  ok <- stop

    Material through each reaction (mol)
    reaction  by 180 min
    bind        0.417252
    release     0.417252

    Best stop: 180 min, with 0.417252 mol of P.
    The impurity is then 0.582748 mol/L, which meets S <= 0.7 mol/L.
    That's the last sample, so a longer batch may give more.

    """
  expect_report(input, stdout)
}

// Returns an empty cycle of two reactions of order 0, which is fed after a long wait.
fn fed_cycle(k: F64, moles: F64) -> Batch {
  back = Reaction {
    ..conversion_of(1, 0.3 * k, 0),
    products: [Term { species: 0, coefficient: 1 }],
  }

  Batch {
    ..held(network_of(["C", "C"], [conversion_of(0, k, 0), back]), [0.0, 0.0], [1e4, 2e4]),
    dosing: feeding(0.0, 0, moles, 1e4, 2e4),
  }
}

test "an empty cycle of order 0 waits, and then keeps all that it's fed" {
  (k, moles) = each((1e-3, 1.0), (1e-3, 1e-12), (1e9, 1.0))
  samples = run(fed_cycle(k, moles), Settings { max_steps: 1_000 }).samples
  expect samples[0].concentrations == [0.0, 0.0] and samples[0].extents == [0.0, 0.0]
  expect is_close(samples[1].concentrations.sum(), moles)
}

test "a feed that floats can't hold beside its cycle makes the run give up, and isn't lost" {
  expect run(fed_cycle(1e9, 1e-12), Settings { max_steps: 20_000 }) fails Stuck {
    obstacle: :out_of_steps,
    ..,
  }
}

// A catalyst goes round a cycle of order 0 as c0, c1 and so on, and turns S into P. The first
// reaction is the slowest, so S falls at `k` times its concentration for as long as the cycle runs.
data DrawnCycle { text: Text, k: F64 }

fn draw_cycle(edit rng: random.Rng) -> DrawnCycle {
  k = draw_power(edit rng, -5.0, -3.5)
  size = rng.between(2, 4)
  var text = """
    species S C 1 mol/L
    species P C
    species c0 Pd
    species early Pd
    species later Pd
    species dead Pd
    reaction r0: c0 + S -> c1; k {k}; order c0 0
    volume 1 L
    temperature 25 C at 0 s
    sample every 1 h until 2 h
    product P
    limit S <= 1 mol/L

    """
  for at in 1..size {
    made = if at == size - 1 { "c0 + P" } else { "c{at + 1}" }
    text += "species c{at} PdC\n"
    text += "reaction r{at}: c{at} -> {made}; k {draw_power(edit rng, -2.0, 3.0)}; order c{at} 0\n"
  }

  DrawnCycle { text, k }
}

const rough = Tolerance { relative: 1e-4, absolute: 1e-8 }

test "a drawn cycle that's left with next to nothing gives no results, at any tolerance" {
  set_time_limit(120s)
  var rng = random.new(each(0..4))
  cycle = draw_cycle(edit rng)
  decay = "reaction die: c0 -> dead; k {draw_power(edit rng, -1.0, 5.0)}"
  exchange = "reaction off: c0 -> later; k 1e12\nreaction on: later -> c0; k 1e12"
  lines = each(
    "add cat: 0 L at 0 s; c0 1e-3 mol\n{decay}",
    "add cat: 0 L at 0 s; c0 1e-3 mol\n{exchange}\n{decay}",
    "add cat: 0 L from 0 s to 1 h; c0 1e-3 mol\n{decay}",
    "add cat: 0 L at 0 s; early 1e-3 mol\nreaction wake: early -> c0; k 0.1\n{decay}",
    "add cat: 0 L at 0 s; c0 1e-3 mol\nadd more: 0 L at 90 min; c0 1e-3 mol\n{decay}",
    "add cat: 0 L at 0 s; c0 {draw_power(edit rng, -33.0, -21.0)} mol",
    "add cat: 0 L at 0 s; early 1e-3 mol\nreaction wake: early -> c0; k 1e-22",
  )

  tolerance = each(Tolerance {}, rough, Tolerance { absolute: 1e-40 })
  expect samples_at(cycle.text + lines, tolerance) fails Stuck { obstacle: :idle_cycle, .. }
}

test "a drawn cycle turns for just as long as it holds a real amount" {
  set_time_limit(120s)
  var rng = random.new(each(0..6))
  cycle = draw_cycle(edit rng)
  moles = draw_power(edit rng, -12.0, -2.0)
  wake = "reaction wake: early -> later; k 0.01\nreaction rise: later -> c0; k 0.01"
  (lines, seconds) = each(
    ("", 0.0),
    ("add cat: 0 L at 0 s; c0 {moles} mol", 7200.0),
    ("add cat: 0 L from 1000 s to 3 h; c0 {moles} mol", 6200.0),
    ("add cat: 0 L at 1000 s; early 1e-3 mol\n{wake}", 6200.0),
    ("add cat: 0 L at 0 s; c0 1e-3 mol\nreaction die: c0 -> dead; k 1e-6; order c0 0", 1000.0),
  )

  left = samples_at(cycle.text + lines, Tolerance {})[2].concentrations[0]
  expect left.is_near((-cycle.k * seconds).exp(), 1e-7)
}

test "a catalyst may die once its cycle has nothing left to do" {
  set_time_limit(120s)
  var rng = random.new(each(0..4))
  cycle = draw_cycle(edit rng)
  lines = """
    add cat: 0 L at 0 s; c0 1e-3 mol
    reaction die: c0 -> dead; k 0.01
    species X C
    reaction spoil: S -> X; k 0.1
    """
  made = samples_at(cycle.text + lines, Tolerance {})[2].concentrations[1]
  expect made.is_near(cycle.k / (cycle.k + 0.1), 1e-9)
}

test "a cycle of traces passes on what a real amount supplies to it" {
  var rng = random.new(each(0..6))
  cycle = draw_cycle(edit rng)
  k = draw_power(edit rng, 0.0, 6.0)
  lines = """
    add cat: 0 L at 0 s; c0 1e-3 mol
    species aside PdC
    reaction out: c1 -> aside; k {k}; order c1 0
    reaction back: aside -> c1; k {3.0 * k}; order aside 0
    """
  left = samples_at(cycle.text + lines, Tolerance {})[2].concentrations[0]
  expect left.is_near((-cycle.k * 7200.0).exp(), 1e-7)
}

test "a moment of idling stays a harmless share, however the batch is diluted afterward" {
  var rng = random.new(0)
  cycle = draw_cycle(edit rng)
  lines = """
    add trace: 0 L at 0 s; c0 1e-25 mol
    add cat: 0 L at 100 us; c0 1e-3 mol
    add thin: 999 L {each("at 1 h", "from 1 h to 2 h")}
    """
  left = 1000.0 * samples_at(cycle.text + lines, Tolerance {})[2].concentrations[0]
  expect left.is_near((-cycle.k * 7200.0).exp(), 1e-7)
}
