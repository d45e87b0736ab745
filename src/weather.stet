// The winds that will really blow, at each height and time. The player never sees these directly.
import random { Rng }
import ./game_time { Ticks, ticks_per_minute }
import ./wind { Wind }

pub const level_count = 4

// One of the heights that she can fly at, from the lowest up.
pub type Level = Int where 0 <= it < level_count

pub const launch_level: Level = 1

// In meters.
pub fn height(level: Level) -> Int { 300 * (level + 1) }

// The wind turns and freshens with height. These are its usual turn from the prevailing wind, in
// degrees, and its usual speed in km/h.
table usual_wind(level: Level) -> (F64, F64) {
  0    => (-30.0, 10.0)
  1    => (0.0, 13.5)
  2    => (22.0, 15.0)
  else => (42.0, 17.0)
}

// The winds hold steady for one spell at a time.
const spell_length = 3 * ticks_per_minute

// How far a wind typically turns from one spell to the next, in degrees.
const typical_turn = 13.0

pub data Weather { spells: List<[Wind; level_count]> } where spells.size > 0

// Makes up enough weather to last for `duration`, around a prevailing wind with this bearing.
pub fn Weather.new(bearing: F64, duration: Ticks, edit rng: Rng) -> Weather {
  twist = if rng.chance(0.5) { 1.0 } else { -1.0 }
  var spells = List<[Wind; level_count]>(), swings = [0.0; level_count]
  for _ in 0..=duration / spell_length {
    // Part of each change is felt at every level, and each swing tends to die away.
    common = rng.normal()
    var winds = [Wind { east: 0, south: 0 }; level_count]
    for level in 0..level_count {
      swings[level] = 0.85 * swings[level] + 0.7 * typical_turn * (common + rng.normal())
      (turn, kmh) = usual_wind(level)
      winds[level] =
        Wind.blowing(bearing + twist * turn + swings[level], kmh * (0.8 + 0.4 * rng.float()))
    }

    spells.push(winds)
  }

  Weather { spells }
}

// The last spell never ends.
pub fn Weather.wind_at(self, level: Level, time: Ticks) -> Wind {
  @spells[min(time / spell_length, @spells.size - 1)][level]
}

test "the wind differs with height, changes with time and never drops" (seed: u32) {
  var rng = random.new(seed)
  weather = Weather.new(90.0, 300, edit rng)
  expect weather.spells.all(winds => winds.all(wind => wind.kmh() > 5.0))
  expect weather.wind_at(0, 0) != weather.wind_at(3, 0)
  expect weather.spells.any(winds => winds[1] != weather.wind_at(1, 0))
}

test "each wind holds for three minutes, and then changes" {
  var rng = random.new(1)
  weather = Weather.new(90.0, 18 * ticks_per_minute, edit rng)
  level = each(0..level_count)
  changes = List
    .filled_by(216, time => time + 1)
    .filter(time => weather.wind_at(level, time) != weather.wind_at(level, time - 1))
  expect changes == [36, 72, 108, 144, 180, 216]
}
