// Turns reading and camera moves into whole frames, and frames into time.

pub type PerSecond = Int where 1 <= it <= 1000

// Frames a second, and characters a second.
pub data Pace { frame_rate: PerSecond, reading_speed: PerSecond }

// A visitor needs one second to find a caption, and then reads it at the reading speed.
pub spec fn is_time_to_read(pace: Pace, frames: Int, characters: Int) -> Bool {
  (frames - pace.frame_rate) * pace.reading_speed >= characters * pace.frame_rate
}

pub fn Pace.frames_to_read(self, characters: Size) -> Int {
  claim is_time_to_read(self, result, characters)
  claim not is_time_to_read(self, result - 1, characters)

  @frame_rate + (characters * @frame_rate).ceil_div(@reading_speed)
}

// A move's time grows more slowly than the powers of ten that it crosses, so the emptier the
// stretch, the faster the camera goes.
pub fn Pace.frames_to_zoom(self, factor: F64) -> Int {
  seconds = 1.2 + factor.log10().sqrt()
  (seconds * F64(@frame_rate)).ceil().to_int() else panic("the camera only zooms out")
}

// Returns how many whole frames fit in a time.
pub fn Pace.frames_within(self, time: Duration) -> Int {
  claim result * 1_000_000 <= time.micros() * @frame_rate < (result + 1) * 1_000_000

  time.micros().mul_div(@frame_rate, 1_000_000, :floor) else panic("the result is the smaller")
}

pub spec fn lasts_for(pace: Pace, frames: Int, time: Duration) -> Bool {
  frames * 1_000_000 >= time.micros() * pace.frame_rate
}

// Returns the fewest frames that last for all of a time.
pub fn Pace.frames_to_cover(self, time: Duration) -> Int {
  claim lasts_for(self, result, time) and not lasts_for(self, result - 1, time)

  time.micros().mul_div(@frame_rate, 1_000_000, :ceiling) else panic("the result is the smaller")
}

// Rounds up to a tenth of a second, so that the time is enough if the curator then asks for it.
pub fn Pace.time_for(self, frames: Int) -> Duration { 100ms * (frames * 10).ceil_div(@frame_rate) }

// Shares out frames in proportion to the weights.
pub fn share_out(spare: Int, weights: [Int]) -> List<Int> {
  require spare >= 0, weights.sum() > 0, every weight in weights { weight >= 0 }
  claim result.size == weights.size and result.sum() == spare
  claim every share in result { share >= 0 }
  claim every at, weight in weights {
    if weight == 0 { result[at] == 0 }
  }

  whole = weights.sum()
  var shares = List<Int>(), weighed = 0, given = 0
  for at, weight in weights {
    invariant weighed == weights[..at].sum() and given == shares.sum()
    invariant given * whole <= spare * weighed < (given + 1) * whole

    weighed += weight
    due = spare.mul_div(weighed, whole, :floor) else panic("a share is no more than the whole")
    shares.push(due - given)
    given = due
  }

  shares
}
