// The volume that a vessel starts with, and what's added to it while the batch runs.

// Some material. `moles` is by the position of each species in the network.
pub data Portion { liters: F64 = 0.0, moles: Map<Size, F64> = Map() }

// `start` is in seconds from the start of the batch.
pub data Addition { name: Text, whole: Portion, start: F64 }

// The additions are in the recipe's order.
pub data Dosing { start_liters: F64 = 1.0, additions: List<Addition> = [] }

pub fn Portion.per_liter(self, liters: F64) -> Portion {
  var part = Portion { liters: @liters / liters }
  for species, moles in @moles { part.moles[species] = moles / liters }
  part
}

fn Portion.add(edit self, other: Portion) {
  @liters += other.liters
  for species, moles in other.moles { @moles.get_or_insert(species, 0.0) += moles }
}

pub fn Addition.is_finished_by(self, seconds: F64) -> Bool { seconds >= @start }

// Returns how much of it has gone in, from 0 to 1.
pub fn Addition.share_by(self, seconds: F64) -> F64 {
  if @is_finished_by(seconds) { 1.0 } else { 0.0 }
}

// At the time of a charge, this is the volume after it.
pub fn Dosing.liters_at(self, seconds: F64) -> F64 {
  @start_liters + @additions.sum(addition => addition.whole.liters * addition.share_by(seconds))
}

// Returns the next time that an addition goes in, or infinity if there is none.
pub fn Dosing.next_change(self, seconds: F64) -> F64 {
  var next = F64.infinity()
  for addition in @additions {
    if seconds < addition.start < next { next = addition.start }
  }

  next
}

// Returns all that goes in at once, at just this time.
pub fn Dosing.charge_at(self, seconds: F64) -> Portion {
  var charge = Portion {}
  for addition in @additions {
    if addition.start == seconds { charge.add(addition.whole) }
  }

  charge
}
