// stiff-batch [--csv] [--no-steps] RECIPE
//
// Only this module reads or prints anything.

import cli
import io
import system
import ./recipe { Refusal }
import ./report { Report }
import ./solver { Settings, Stuck }
import ./tolerance { Tolerance }

const defaults = Settings {}

// Simulates a stirred batch, and finds the stop with the most product within an impurity limit.
data Options {
  // the recipe's file, or - for standard input
  recipe: cli.FileOrDash,
  // print CSV, with the advice on standard error
  csv: Bool,
  // leave the line of solver steps out of the report
  no_steps: Bool,
  // the relative error allowed in each step
  rtol: RelativeError = defaults.tolerance.relative,
  // the smallest concentration that matters, in mol/L
  atol: AbsoluteError = defaults.tolerance.absolute,
  // give up after this many steps
  max_steps: StepCount = defaults.max_steps,
}

Options is cli.Cli { recipe as "RECIPE" }

// Any less than 1e-12 would be lost in a float's rounding.
type RelativeError = F64 where 1e-12 <= it < 1.0, "has to be at least 1e-12, and less than 1"
type AbsoluteError = F64 where it > 0.0, "has to be more than 0"
type StepCount = Int where it >= 1

fn simulate_batch(options: Options) -> Report {
  var input = io.reader_or_stdin(options.recipe.path())
  text = input.read_all().into_text() else fail Refusal { message: "the recipe isn't UTF-8 text" }
  parsed = recipe.parse(text, options.max_steps)
  tolerance = Tolerance { relative: options.rtol, absolute: options.atol }
  run = solver.run(parsed.batch, Settings { tolerance, max_steps: options.max_steps })
  Report(parsed, run, options.atol)
}

table explain(obstacle: solver.Obstacle) -> Str {
  :out_of_steps  => "it ran out of steps. Raise --max-steps or --rtol, or slow the fastest reactions"
  :step_vanished => "no step is small enough. Look for a rate that's too large to compute"
  :idle_cycle    => "a cycle of order 0 is running on next to nothing. Give its catalyst order 1"
  :overflow      => "the volume or an amount is too large to compute"
}

fn complain(code: u8, message: Str) -> u8 {
  io.report(code, "stiff-batch: {system.unquoted_line(message)}")
}

fn main() -> u8 {
  options = cli.read<Options>("stiff-batch") catch e { return cli.report(e) }
  results = simulate_batch(options) catch e {
    return match e {
      Refusal { line: some(line), message } => complain(1, "line {line}: {message}")
      Refusal { line: none, message } => complain(1, message)
      io.Error(cause) => io.report(2, "stiff-batch: {cause}")
      Stuck { seconds, obstacle } =>
        complain(3, "the solver stopped at {seconds} s: {explain(obstacle)}")
    }
  }

  output = if options.csv {
    results.as_csv()
  } else {
    results.as_text(shows_steps: not options.no_steps)
  }

  io.write_stdout(output) catch e { return io.report(2, "stiff-batch: {e}") }
  if options.csv { io.print_error(results.advice().trim_end()) }
  0
}
