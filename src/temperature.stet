// A temperature program: straight ramps between set points, and a hold after the last. Two points
// at the same time make a jump.

pub data Point { seconds: F64, kelvin: F64 }

pub type Program { pub readonly points: List<Point> } where points.size > 0
  claim @points[0].seconds == 0.0
  claim every later in 0..@points.size {
    every earlier in 0..later { @points[earlier].seconds <= @points[later].seconds }
  }

pub data OutOfOrder {}

// A straight piece of a program, whose time is counted from its own start.
pub data Ramp { start_kelvin: F64, kelvin_per_second: F64 = 0.0 }

pub fn Ramp.kelvin_after(self, seconds: F64) -> F64 { @start_kelvin + @kelvin_per_second * seconds }

pub fn Ramp.rest_after(self, seconds: F64) -> Ramp {
  Ramp { ..self, start_kelvin: @kelvin_after(seconds) }
}

pub fn Program.new(start_kelvin: F64) -> Program {
  Program { points: [Point { seconds: 0.0, kelvin: start_kelvin }] }
}

pub fn Program.add(edit self, point: Point) {
  claim succeeds == every earlier in old @points { earlier.seconds <= point.seconds }
  claim identical(@points, if succeeds { old @points + [point] } else { old @points })

  if not (point.seconds >= @points[@points.size - 1].seconds) { fail OutOfOrder {} }
  @points.push(point)
}

// Returns the ramp that runs on from a time, and the time at which it ends.
pub fn Program.ramp_from(self, seconds: F64) -> (Ramp, F64) {
  require seconds >= 0.0

  // A ramp always leads forward, and never runs past a point.
  claim if seconds < F64.infinity() { seconds < result.1 }
  claim every point in @points { not (seconds < point.seconds < result.1) }

  passed = @points.partition_point(point => point.seconds <= seconds)
  last = @points[passed - 1]
  next = @points.get(passed) else return (Ramp { start_kelvin: last.kelvin }, F64.infinity())
  whole = Ramp {
    start_kelvin: last.kelvin,
    kelvin_per_second: (next.kelvin - last.kelvin) / (next.seconds - last.seconds),
  }

  (whole.rest_after(seconds - last.seconds), next.seconds)
}

// At a jump, this is the temperature after it.
pub fn Program.kelvin_at(self, seconds: F64) -> F64 { @ramp_from(seconds).0.start_kelvin }
