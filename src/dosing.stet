// The volume that a vessel starts with, and what's added to it while the batch runs.

import ./schedule { Schedule }

// An amount of material. Here and below, a map is by the position of each species in the network.
pub data Portion { liters: F64 = 0.0, moles: Map<Size, F64> = Map() }

// What each liter of a vessel takes in, in L/L and mol/L.
pub data Intake { liters: F64 = 0.0, moles: Map<Size, F64> = Map() }

// How fast each species flows into each liter of a vessel, in mol/(L s).
pub data FeedRates { by_species: Map<Size, F64> = Map() }

// The times are in seconds from the start of the batch. A flow runs steadily from one to the other,
// and a charge, which goes in at once, has the same time for both.
pub data Addition { name: Text, whole: Portion, start: F64, end: F64 } where start <= end

// The additions are in the recipe's order.
pub data Dosing { start_liters: F64 = 1.0, additions: List<Addition> = [] }

// Returns what each liter of a vessel gets from a share of this portion.
pub fn Portion.per_liter(self, liters: F64, share: F64 = 1.0) -> Intake {
  var intake = Intake { liters: share * @liters / liters }
  for species, moles in @moles { intake.moles[species] = share * moles / liters }
  intake
}

// Returns the rates at which this portion feeds a vessel, if it flows in steadily over a time.
pub fn Portion.feed_rates(self, liters: F64, seconds: F64) -> FeedRates {
  one_second = @per_liter(liters, share: 1.0 / seconds)
  FeedRates { by_species: one_second.moles }
}

// Returns the rates at which this intake feeds a vessel, if it flows in steadily over a time.
pub fn Intake.feed_rates(self, seconds: F64) -> FeedRates {
  share_per_second = 1.0 / seconds
  var rates = FeedRates {}
  for species, moles in @moles { rates.by_species[species] = share_per_second * moles }
  rates
}

pub fn FeedRates.for_species(self, species: Size) -> F64 { @by_species.get(species) else 0.0 }

fn Portion.add(edit self, other: Portion, share: F64) {
  @liters += share * other.liters
  for species, moles in other.moles { @moles.get_or_insert(species, 0.0) += share * moles }
}

pub fn Addition.is_finished_by(self, seconds: F64) -> Bool { seconds >= @end }

// Returns how much of it has gone in, from 0 to 1.
pub fn Addition.share_by(self, seconds: F64) -> F64 {
  if @is_finished_by(seconds) { return 1.0 }
  if seconds <= @start { return 0.0 }
  (seconds - @start) / (@end - @start)
}

pub spec fn no_change_between(additions: [Addition], from: F64, to: F64) -> Bool {
  every addition in additions {
    not (from < addition.start < to) and not (from < addition.end < to)
  }
}

// What happens from one change until the next. `liters` is the volume just after the charge.
data Period { charge: Portion = Portion {}, liters: F64 = 0.0, flow: Portion = Portion {} }

// A dosing in order of time, so that a long log needn't be searched line by line. There's a change
// at time 0 and wherever an addition starts or ends, and each has a period.
pub type Timeline { pub readonly changes: Schedule, periods: List<Period> }

pub fn Timeline.new(dosing: Dosing) -> Timeline {
  claim every addition in dosing.additions {
    result.changes.times.has(addition.start) and result.changes.times.has(addition.end)
  }

  additions = dosing.additions
  changes =
    Schedule(additions.map(added => added.start) + additions.map(added => added.end) + [0.0])
  times = changes.times
  var periods = List.filled(times.size, Period {})

  // At each change, these are the whole liters of the additions that end there, and the liters so
  // far of the flows that go on.
  var finishing = List.filled(times.size, 0.0), under_way = List.filled(times.size, 0.0)
  for addition in additions {
    first = changes.count_by(addition.start) - 1
    last = changes.count_by(addition.end) - 1
    finishing[last] += addition.whole.liters
    if first == last { periods[first].charge.add(addition.whole, 1.0) }
    for at in first..last {
      // The difference of two values of `share_by` would lose its digits when the times are close.
      share = (times[at + 1] - times[at]) / (addition.end - addition.start)
      periods[at].flow.add(addition.whole, share)
      under_way[at] += addition.whole.liters * addition.share_by(times[at])
    }
  }

  // A finished addition counts as a whole, so that its shares' rounding doesn't build up.
  var finished = 0.0
  for at, liters in finishing {
    finished += liters
    periods[at].liters = dosing.start_liters + (finished + under_way[at])
  }

  Timeline { changes, periods }
}

// Returns the next time that an addition starts or ends, or infinity if there is none.
pub fn Timeline.next_change(self, seconds: F64) -> F64 {
  claim if seconds < F64.infinity() { seconds < result }
  claim every time in @changes.times { not (seconds < time < result) }

  @changes.times.get(@changes.count_by(seconds)) else F64.infinity()
}

// Returns the time of the latest change that isn't after this time.
fn Timeline.last_change(self, seconds: F64) -> F64 {
  @changes.times[@changes.count_by(seconds) - 1]
}

// Returns how long a change comes after the one before it. The first is at time 0, so every later
// one has a change before it.
pub fn Timeline.gap_before(self, change: F64) -> F64 {
  require change > 0.0

  position = @changes.count_by(change) - 1
  change - @changes.times[position - 1]
}

fn Timeline.period_at(self, seconds: F64) -> read Period {
  @periods[@changes.count_by(seconds) - 1]
}

// Returns all that goes in at once, at just this time.
pub fn Timeline.charge_at(self, seconds: F64) -> Portion {
  if @last_change(seconds) == seconds { @period_at(seconds).charge } else { Portion {} }
}

// Returns all that flows in between two times, which have no change between them.
pub fn Timeline.flow_between(self, from: F64, to: F64) -> Portion {
  var flow = Portion {}
  flow.add(@period_at(from).flow, (to - from) / (@next_change(from) - @last_change(from)))
  flow
}

// At the time of a charge, this is the volume after it.
pub fn Timeline.liters_at(self, seconds: F64) -> F64 {
  @period_at(seconds).liters + @flow_between(@last_change(seconds), seconds).liters
}
