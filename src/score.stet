// What a chase is worth.
part proofs/score

import ./game_time { Ticks, ticks_per_minute }

const full_marks = 100
pub const points_per_minute = 8

// Part of a point is rounded against the crew, so that full marks mean no wait at all.
pub fn points(wait: Ticks) -> Int {
  claim 0 <= result <= 100
  claim (result == 100) == (wait == 0)
  claim if wait % ticks_per_minute == 0 { result == max(100 - 8 * (wait / ticks_per_minute), 0) }

  // Between whole minutes too, it's the exact score rounded down.
  spec sixtieths = max(100 * 60 - 8 * wait * game_time.seconds_per_tick, 0)
  claim 60 * result <= sixtieths < 60 * (result + 1)

  max(full_marks - (wait * points_per_minute).ceil_div(ticks_per_minute), 0)
}

test points {
  0       => 100
  1       => 99
  12      => 92
  148     => 1
  150     => 0
  1000000 => 0
}
