// Runs a batch: chooses each step's size, retries the steps that won't do, and takes the samples.

import ./cycle { Cycles }
import ./dosing { Dosing, FeedRates, Portion, Timeline, no_change_between }
import ./kinetics { Kinetics }
import ./network { Network }
import ./schedule { Schedule }
import ./state { State, Step }
import ./stepper { Trial }
import ./temperature { Program, Ramp }
import ./tolerance { Tolerance }

pub data Batch {
  network: Network,
  initial: List<F64>,
  program: Program,
  schedule: Schedule,
  dosing: Dosing = Dosing {},
} where initial.size == network.species.size and initial.all(amount => amount >= 0.0)

pub data Settings { tolerance: Tolerance = Tolerance {}, max_steps: Int = 1_000_000 }

// The extents are in mol/L too, of the volume that the vessel has at this time.
pub data Sample {
  seconds: F64,
  kelvin: F64,
  liters: F64 = 1.0,
  concentrations: List<F64>,
  extents: List<F64>,
}

// How many steps were kept, and how many were retried for each cause.
pub data Effort { accepted: Int = 0, negative: Int = 0, inaccurate: Int = 0 }

pub data Run { samples: List<Sample>, effort: Effort }

pub type Obstacle = out_of_steps | step_vanished | overflow | idle_cycle
pub data Stuck { seconds: F64, obstacle: Obstacle }

// Steps grow quickly, so it costs little to start below the time of any reaction.
const first_step = 1e-15
const least_step = 1e-300
const least_flow_seconds = 1e-200

spec fn none_negative(concentrations: [F64]) -> Bool {
  every amount in concentrations { amount >= 0.0 }
}

// The vessel pauses exactly on each sample time, each corner of the temperature program and each
// change in the dosing. So nothing is interpolated, which could dip below zero, and no short pulse
// of heat or of a reagent is stepped over. A stretch is the time from one pause to the next.
pub fn run(batch: Batch, settings: Settings = Settings {}) -> Run {
  claim if succeeds { result.samples.size == batch.schedule.times.size }
  claim if succeeds {
    every sample in result.samples { none_negative(sample.concentrations) }
  }

  claim if succeeds {
    every at, sample in result.samples { sample.seconds == batch.schedule.times[at] }
  }

  // Each stretch leads forward, and has no corner of the temperature program inside it.
  claim before Vessel.advance(stirred, _, _, _, end, _) {
    stirred.seconds < end
      and every point in batch.program.points { not (stirred.seconds < point.seconds < end) }
  }

  // No addition starts or ends inside a stretch, so each flow covers all of it or none.
  claim before Vessel.advance(stirred, _, _, _, end, _) {
    no_change_between(batch.dosing.additions, stirred.seconds, end)
  }

  // Wherever the vessel pauses, it's charged before it's sampled or goes on, and never twice.
  claim before Vessel.advance(stirred, _, _, _, _, _) {
    last Vessel.charge(charged, _) returned _ and charged.seconds == stirred.seconds
  }

  claim before Vessel.sample(sampled, _) {
    last Vessel.charge(charged, _) returned _ and charged.seconds == sampled.seconds
  }

  claim before Vessel.charge(charged, _) {
    if last Vessel.charge(earlier, _) returned _ { earlier.seconds < charged.seconds }
  }

  kinetics = Kinetics(batch.network)
  timeline = Timeline(batch.dosing)
  extents = List.filled(batch.network.reactions.size, 0.0)
  var vessel = Vessel {
    state: State { concentrations: batch.initial, extents },
    cycles: Cycles(kinetics),
    liters: batch.dosing.start_liters,
  }

  vessel.charge(timeline)

  var samples = List<Sample>()
  for seconds in batch.schedule.times {
    invariant every taken, sample in samples { sample.seconds == batch.schedule.times[taken] }
    invariant last Vessel.charge(charged, _) returned _ and charged.seconds == vessel.seconds

    while vessel.seconds < seconds {
      invariant vessel.seconds <= seconds
      invariant last Vessel.charge(charged, _) returned _ and charged.seconds == vessel.seconds

      (ramp, corner) = batch.program.ramp_from(vessel.seconds)
      change = timeline.next_change(vessel.seconds)
      end = min(seconds, min(corner, change))
      flow = timeline.flow_between(vessel.seconds, end)
      vessel.advance(kinetics, ramp, flow, end, settings)
      vessel.charge(timeline)

      // What's added may set off reactions that are far faster than any so far.
      if end == change and not is_in_log(timeline, change, batch.schedule) {
        vessel.next_step = first_step
      }
    }

    samples.push(vessel.sample(batch.program))
  }

  if vessel.cycles.has_idled_too_much(vessel.state) {
    fail Stuck { seconds: vessel.seconds, obstacle: :idle_cycle }
  }

  Run { samples, effort: vessel.effort }
}

// A dosing with more changes than this is a long log.
const long_log_changes = 1000

// A change comes soon after another if this many such gaps would be shorter than the batch.
const gaps_per_batch = 1000.0

// Starting again from the first step costs over 20 steps, which is too many for each line of a long
// log. So there it's left out for a change that comes soon after another. The step is then already
// short, and is checked like any other.
fn is_in_log(timeline: Timeline, change: F64, schedule: Schedule) -> Bool {
  batch_seconds = schedule.times[schedule.times.size - 1]
  timeline.changes.times.size > long_log_changes
    and timeline.gap_before(change) * gaps_per_batch < batch_seconds
}

type Vessel {
  state: State,
  cycles: Cycles,
  liters: F64,
  seconds: F64 = 0.0,
  next_step: F64 = first_step,
  effort: Effort = Effort {},
}
  claim none_negative(@state.concentrations)

// The time is read from the vessel, so that the claims are about where it really got to.
fn Vessel.sample(self, program: Program) -> Sample {
  Sample {
    seconds: @seconds,
    kelvin: program.kelvin_at(@seconds),
    liters: @liters,
    concentrations: @state.concentrations,
    extents: @state.extents,
  }
}

// Mixes in whatever is added at once at the vessel's time. The volume is worked out afresh, so that
// rounding doesn't build up in it.
fn Vessel.charge(edit self, timeline: Timeline) {
  @mix(timeline.charge_at(@seconds), timeline.liters_at(@seconds))
}

// `liters` is the volume afterward.
fn Vessel.mix(edit self, portion: Portion, liters: F64) {
  intake = portion.per_liter(@liters)
  mixed = @state.mixed_with(intake)
  if not mixed.concentrations.all(amount => amount >= 0.0 and (amount * liters).is_finite()) {
    fail Stuck { seconds: @seconds, obstacle: :overflow }
  }

  @state = mixed
  @cycles.dilute(1.0 + intake.liters)
  @liters = liters
}

// `flow` runs in steadily between now and `end`.
fn Vessel.advance(
  edit self,
  kinetics: Kinetics,
  ramp: Ramp,
  take flow: Portion,
  end: F64,
  settings: Settings,
) {
  claim if succeeds { identical(@seconds, end) }

  // The step that's judged is the one that was tried.
  claim before Vessel.accept_or_shrink(_, _, _, judged) {
    last stepper.attempt(_, _, _, tried, _) returned _ and identical(judged, tried)
  }

  // After a step is refused, the next try is shorter, and starts from the same state.
  claim before stepper.attempt(_, cycles, state, retry, _) {
    if last Vessel.accept_or_shrink(vessel, _, _, refused) returned false {
      retry.seconds < refused.seconds
        and identical(state, vessel.state)
        and identical(cycles, vessel.cycles)
    }
  }

  // A refused step is never skipped.
  claim if succeeds { not (last Vessel.accept_or_shrink returned false) }

  // Time is counted from `start`, so that tiny steps after a jump aren't lost in rounding.
  start = @seconds
  length = end - start

  // A flow that's too brief to divide into steps goes in at once.
  if length < least_flow_seconds {
    @mix(flow, @liters + flow.liters)
    flow = Portion {}
  }

  var elapsed = 0.0
  while elapsed < length and not @has_stalled(settings) {
    invariant if last Vessel.accept_or_shrink(vessel, _, _, refused) returned false {
      (@next_step < refused.seconds or @next_step == 0.0)
        and identical(@state, vessel.state)
        and identical(@cycles, vessel.cycles)
    }

    remaining = length - elapsed
    seconds = min(@next_step, remaining)
    step = Step {
      seconds,
      ramp: ramp.rest_after(elapsed),
      inflow: flow.per_liter(@liters + elapsed / length * flow.liters, share: seconds / length),
    }

    trial = stepper.attempt(kinetics, @cycles, @state, step, settings.tolerance)
    if @accept_or_shrink(kinetics, trial, step) {
      elapsed = if seconds == remaining { length } else { elapsed + seconds }
    }
  }

  if elapsed < length {
    feed = flow.feed_rates(@liters, length)
    obstacle = @cause_of_stall(kinetics, ramp.kelvin_after(elapsed), feed, settings)
    fail Stuck { seconds: start + elapsed, obstacle }
  }

  @seconds = end
  @liters += flow.liters
}

fn Vessel.has_stalled(self, settings: Settings) -> Bool {
  @is_out_of_steps(settings) or @next_step < least_step
}

fn Vessel.is_out_of_steps(self, settings: Settings) -> Bool {
  @effort.accepted + @effort.negative + @effort.inaccurate >= settings.max_steps
}

fn Vessel.cause_of_stall(
  self,
  kinetics: Kinetics,
  kelvin: F64,
  feed: FeedRates,
  settings: Settings,
) -> Obstacle {
  if @cycles.is_idling(kinetics, @state, kelvin, feed) { return :idle_cycle }
  if @is_out_of_steps(settings) { :out_of_steps } else { :step_vanished }
}

// Moves on to the end of a trial step if it's good, and returns whether it was. Either way, it
// chooses the size of the next one.
fn Vessel.accept_or_shrink(
  edit self,
  kinetics: Kinetics,
  take attempted: Trial?,
  step: Step,
) -> Bool {
  claim if old attempted is some(tried) and not none_negative(tried.state.concentrations) {
    not result
  }

  claim if not result {
    identical(@state, old @state) and identical(@cycles, old @cycles)
  }

  claim if not result {
    if step.seconds >= least_step { 0.0 < @next_step < step.seconds } else { @next_step == 0.0 }
  }

  // Only a step that was already next to nothing can shrink so far that the solver gives up.
  claim if not result and step.seconds >= 1e-299 { @next_step >= least_step }

  trial = attempted else {
    @effort.inaccurate += 1
    @next_step = halve(step.seconds, 2)
    return false
  }

  if not trial.state.concentrations.all(amount => amount >= 0.0) {
    @effort.negative += 1
    @next_step = halve(step.seconds, 2)
    return false
  }

  if trial.error > 1.0 {
    @effort.inaccurate += 1
    @next_step = if trial.error < 10.0 { halve(step.seconds, 1) } else { halve(step.seconds, 2) }
    return false
  }

  // The error goes as the step's fourth power. A step that was cut short to land on a sample says
  // nothing against the size that was planned.
  proposed = step.seconds * min(0.9 / trial.error.sqrt().sqrt(), 5.0)
  @next_step = if step.seconds < @next_step { max(proposed, @next_step) } else { proposed }
  @cycles.record(kinetics, step, @state, trial.state)
  @state = trial.state
  @effort.accepted += 1
  true
}

// This lowers the float's exponent, since the prover can't follow a product at every size.
fn halve(step: F64, times: u64) -> F64 {
  require 1 <= times <= 2
  claim if step >= least_step { 0.0 < result < step } else { result == 0.0 }
  claim if step >= 1e-299 { result >= least_step }

  if step >= least_step { F64.from_bits(step.bits() - (times << 52)) } else { 0.0 }
}
