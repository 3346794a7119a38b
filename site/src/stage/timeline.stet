// The whole show is one number, its position, and every picture is worked out from that alone. So
// it can be paused, dragged or run backward without losing any yarn.
pub const cast_on = 0.0
pub const finished = 1.0
pub const unraveled = 2.0
pub const sorted = 3.0
pub const wound = 4.0

const seconds_to_sort_or_wind = 5.0

// Stitches a second, when each one is meant to be seen.
pub const by_hand = 5.0

pub fn share_knitted(position: F64) -> F64 { max(min(position, unraveled - position), 0.0) }

// Stitches a second. The work starts and ends at the speed of hands, and races in between.
pub fn pace(position: F64, stitches: F64) -> F64 {
  done = (position - position.floor()) * stitches
  by_hand + min(min(0.9 * done, 2.5 * (stitches - done)), max(stitches / 8.0, 40.0))
}

// The position after some seconds of play, which stops at the goal.
pub fn advance(position: F64, goal: F64, seconds: F64, stitches: F64, is_slow: Bool) -> F64 {
  if position >= unraveled {
    return min(position + seconds / seconds_to_sort_or_wind, goal)
  }

  stitches_a_second = if is_slow { by_hand } else { pace(position, stitches) }
  min(position + seconds * stitches_a_second / stitches, goal)
}

// A dragged end eases after the hand, so that it keeps to the road when the hand cuts across lanes.
pub fn follow(position: F64, hand: F64, seconds: F64) -> F64 {
  gap = (hand - position) * (-9.0 * seconds).exp()
  if gap.abs() < 0.0002 { hand } else { hand - gap }
}

expect advance(cast_on, finished, 2.0, 100.0, true) == 0.1
expect advance(0.99, finished, 2.0, 100.0, false) == finished
