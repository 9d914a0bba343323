// The times at which a batch is sampled or its dosing changes, in seconds from its start.

pub type Schedule { pub readonly times: List<F64> }
  claim every time in @times { time >= 0.0 }
  claim every at in 1..@times.size { @times[at - 1] < @times[at] }

// The times may be asked for in any order, and more than once.
pub fn Schedule.new(asked: [F64]) -> Schedule {
  require every time in asked { time >= 0.0 }
  claim every time in asked { result.times.has(time) }
  claim every time in result.times { asked.has(time) }

  var times = asked.sorted_by(time => time)
  times.dedup()
  Schedule { times }
}

// Returns how many of the times are no later than this one.
pub fn Schedule.count_by(self, seconds: F64) -> Size {
  @times.partition_point(time => time <= seconds)
}
