// Lays out the results of a run for a person to read, or as CSV.

import csv
import printf
import unicode
import ./recipe { Recipe }
import ./solver { Run, Sample }
import ./stopping { meets_limit }
import ./units { TimeUnit }

// `resolution` is the solver's absolute tolerance, below which an amount's digits mean nothing.
pub type Report { recipe: Recipe, run: Run, stop: Size?, resolution: F64, times: TimeFormat }
  claim if @stop is some(at) {
    at < @run.samples.size and meets_limit(@recipe.goal, @run.samples[at])
  } else {
    every sample in @run.samples { not meets_limit(@recipe.goal, sample) }
  }

pub fn Report.new(take recipe: Recipe, take run: Run, resolution: F64) -> Report {
  stop = stopping.best_stop(run.samples, recipe.goal)
  times = TimeFormat(run.samples)
  Report { recipe, run, stop, resolution, times }
}

pub fn Report.as_text(self, shows_steps: Bool = true) -> Text {
  var sections: List<Text> = [@concentration_table(), @extent_table()]
  if shows_steps { sections.push(@effort_line()) }
  sections.push(@advice())
  sections.join("\n")
}

fn Report.concentration_table(self) -> Text {
  var heading: List<Text> = ["time/{@times.unit.name}", "T/C"]
  if @recipe.has_volume { heading.push("V/L") }
  for species in @recipe.batch.network.species { heading.push(species.name) }
  alignments = List.filled(heading.size, unicode.Align.right)
  heading.push("limit")

  var rows: List<List<Text>> = [heading]
  for at, sample in @run.samples {
    var row: List<Text> = [@times.number(sample), (sample.kelvin - units.zero_celsius).to_fixed(1)]
    if @recipe.has_volume { row.push(six_digits(sample.liters)) }
    for amount in sample.concentrations { row.push(@amount(amount)) }
    row.push(
      if @stop == at { "ok <- stop" } else if @recipe.goal.allows(sample) { "ok" } else { "over" }
    )
    rows.push(row)
  }

  "Concentrations (mol/L)\n{unicode.format_table(rows, alignments)}"
}

fn Report.extent_table(self) -> Text {
  last = @run.samples.size - 1
  var shown: List<Sample> = [@run.samples[last]]
  if @stop is some(at) and at != last { shown.insert(0, @run.samples[at]) }

  var heading: List<Text> = ["reaction"]
  for sample in shown { heading.push("by {@time(sample)}") }

  var rows: List<List<Text>> = [heading]
  for at, reaction in @recipe.batch.network.reactions {
    var row: List<Text> = [
      if reaction.backward is none { reaction.name } else { "{reaction.name} (net)" },
    ]
    for sample in shown { row.push(@amount(sample.extents[at], sample.liters)) }
    rows.push(row)
  }

  "Material through each reaction ({@unit_of_totals()})\n"
    + unicode.format_table(rows, [:left, :right, :right])
}

fn Report.effort_line(self) -> Text {
  effort = @run.effort
  "Solver steps: {effort.accepted} kept, {effort.inaccurate} retried for accuracy, "
    + "{effort.negative} retried to avoid a negative concentration.\n"
}

// Returns a row for each sample, with every digit that the solver has.
pub fn Report.as_csv(self) -> Text {
  var heading: List<Text> = ["time_s", "temperature_K"]
  if @recipe.has_volume { heading.push("volume_L") }
  for species in @recipe.batch.network.species { heading.push("c:{species.name}") }
  through = if @recipe.has_volume { "through_mol" } else { "through" }
  for reaction in @recipe.batch.network.reactions { heading.push("{through}:{reaction.name}") }
  heading += ["within_limit", "best_stop"]

  var text = ""
  csv.add_exact_row(edit text, heading, ',', :lf)
  for at, sample in @run.samples {
    var row: List<Text> = ["{sample.seconds}", "{sample.kelvin}"]
    if @recipe.has_volume { row.push("{sample.liters}") }
    for amount in sample.concentrations { row.push("{amount}") }
    for extent in sample.extents { row.push("{extent * sample.liters}") }
    row += ["{@recipe.goal.allows(sample)}", "{@stop == at}"]
    csv.add_exact_row(edit text, row, ',', :lf)
  }

  text
}

// Says when to stop the batch, or that no sampled time will do.
pub fn Report.advice(self) -> Text {
  claim if any sample in @run.samples { meets_limit(@recipe.goal, sample) } {
    @stop is some(at) and result.starts_with("Best stop: {@time(@run.samples[at])}, with ")
  } else {
    result.starts_with("No sampled time meets the impurity limit")
  }

  at = @stop else return "No sampled time meets the impurity limit, {@limit()}.\n" + @near_miss()
  goal = @recipe.goal
  sample = @run.samples[at]
  var text = "Best stop: {@time(sample)}, with {@product(sample)}.\n"
  text += "The impurity is then {@amount(goal.impurity_in(sample))} mol/L, which meets {@limit()}.\n"
  text += @unfinished_additions(sample)
  if at == 0 {
    text += "That's the start: no later sample within the limit has more product.\n"
  } else if at == @run.samples.size - 1 {
    text += "That's the last sample, so a longer batch may give more.\n"
  }

  text + @near_miss()
}

fn Report.unfinished_additions(self, sample: Sample) -> Text {
  var text = ""
  for addition in @recipe.batch.dosing.additions {
    if addition.is_finished_by(sample.seconds) { continue }
    percent = six_digits(100.0 * addition.share_by(sample.seconds))
    text += "By then, {percent}% of {addition.name} has gone in.\n"
  }

  text
}

// A sample that's over the limit is never the stop, but the chemist should hear of one this close.
fn Report.near_miss(self) -> Text {
  at = stopping.near_miss(@run.samples, @recipe.goal) else return ""
  sample = @run.samples[at]
  "Too close to call: {@time(sample)}, with {@product(sample)}.\n"
    + "It's over the limit by a part in a billion or less, which may be only rounding.\n"
}

fn Report.limit(self) -> Text {
  names = @recipe.goal.impurities.map(species => @name(species)).join(" + ")
  match @recipe.goal.limit {
    :concentration(most) => "{names} <= {most} mol/L"
    :percent_of_product(percent) => "{names} <= {percent}% of product"
  }
}

fn Report.name(self, species: Size) -> Text { @recipe.batch.network.species[species].name }

fn Report.product(self, sample: Sample) -> Text {
  goal = @recipe.goal
  "{@amount(goal.product_in(sample), sample.liters)} {@unit_of_totals()} of {@name(goal.product)}"
}

fn Report.unit_of_totals(self) -> Str {
  if @recipe.has_volume { "mol" } else { "mol/L" }
}

// Writes how much a volume holds. It's the concentration that decides whether that's a trace.
fn Report.amount(self, per_liter: F64, liters: F64 = 1.0) -> Text {
  if 0.0 < per_liter.abs() < @resolution { "trace" } else { six_digits(per_liter * liters) }
}

fn six_digits(value: F64) -> Text { printf.format_double(value, 'g', 6) }

fn Report.time(self, sample: Sample) -> Text { "{@times.number(sample)} {@times.unit.name}" }

// One format serves the whole report.
type TimeFormat { unit: TimeUnit, digits: Size }

// The unit suits the length of the batch, and there are enough digits to tell its samples apart.
fn TimeFormat.new(samples: [Sample]) -> TimeFormat {
  length = samples[samples.size - 1].seconds
  unit: TimeUnit = if length <= 600.0 { :s } else if length <= 12.0 * 3600.0 { :min } else { :h }

  var format = TimeFormat { unit, digits: 10 }
  while format.digits < 17 and format.confuses(samples) { format.digits += 1 }  // A float has 17.
  format
}

fn TimeFormat.confuses(self, samples: [Sample]) -> Bool {
  var numbers = samples.map(sample => @number(sample))
  numbers.dedup()
  numbers.size < samples.size
}

fn TimeFormat.number(self, sample: Sample) -> Text {
  printf.format_double(sample.seconds / @unit.seconds, 'g', @digits)
}
