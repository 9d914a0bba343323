// The volume that a vessel starts with, and what's added to it while the batch runs.

// Some material. `moles` is by the position of each species in the network.
pub data Portion { liters: F64 = 0.0, moles: Map<Size, F64> = Map() }

// The times are in seconds from the start of the batch. A flow runs steadily from one to the other,
// and a charge, which goes in at once, has the same time for both.
pub data Addition { name: Text, whole: Portion, start: F64, end: F64 } where start <= end

// The additions are in the recipe's order.
pub data Dosing { start_liters: F64 = 1.0, additions: List<Addition> = [] }

// Returns what each liter of a vessel gets from a share of this portion.
pub fn Portion.per_liter(self, liters: F64, share: F64 = 1.0) -> Portion {
  var part = Portion { liters: share * @liters / liters }
  for species, moles in @moles { part.moles[species] = share * moles / liters }
  part
}

fn Portion.add(edit self, other: Portion, share: F64) {
  @liters += share * other.liters
  for species, moles in other.moles { @moles.get_or_insert(species, 0.0) += share * moles }
}

pub fn Addition.is_finished_by(self, seconds: F64) -> Bool { seconds >= @end }

// Returns how much of it has gone in, from 0 to 1.
pub fn Addition.share_by(self, seconds: F64) -> F64 {
  if @is_finished_by(seconds) { return 1.0 }
  if seconds <= @start { return 0.0 }
  (seconds - @start) / (@end - @start)
}

// At the time of a charge, this is the volume after it.
pub fn Dosing.liters_at(self, seconds: F64) -> F64 {
  @start_liters + @additions.sum(addition => addition.whole.liters * addition.share_by(seconds))
}

pub spec fn no_change_between(additions: [Addition], from: F64, to: F64) -> Bool {
  every addition in additions {
    not (from < addition.start < to) and not (from < addition.end < to)
  }
}

// Returns the next time that an addition starts or ends, or infinity if there is none.
pub fn Dosing.next_change(self, seconds: F64) -> F64 {
  claim if seconds < F64.infinity() { seconds < result }
  claim no_change_between(@additions, seconds, result)

  var next = F64.infinity()
  for addition in @additions {
    if seconds < addition.start < next { next = addition.start }
    if seconds < addition.end < next { next = addition.end }
  }

  next
}

// Returns all that goes in at once, at just this time.
pub fn Dosing.charge_at(self, seconds: F64) -> Portion {
  var charge = Portion {}
  for addition in @additions {
    if addition.start == seconds and addition.end == seconds { charge.add(addition.whole, 1.0) }
  }

  charge
}

// Returns all that flows in between two times, which have no change between them.
//
// The difference of two values of `share_by` would lose its digits when the times are close.
pub fn Dosing.flow_between(self, from: F64, to: F64) -> Portion {
  var flow = Portion {}
  for addition in @additions {
    if addition.start <= from < addition.end {
      flow.add(addition.whole, (to - from) / (addition.end - addition.start))
    }
  }

  flow
}
