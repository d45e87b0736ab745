// Time in the game, which passes in ticks.

pub const seconds_per_tick = 5
pub const ticks_per_minute = 60 / seconds_per_tick

// A length of time, or a moment counted from the start of the chase.
pub type Ticks = Size

// Minutes and seconds.
pub fn format(time: Ticks) -> Text {
  "{time / ticks_per_minute}:{(time % ticks_per_minute * seconds_per_tick).zero_pad(2)}"
}

test format {
  0   => "0:00"
  1   => "0:05"
  24  => "2:00"
  731 => "60:55"
}
