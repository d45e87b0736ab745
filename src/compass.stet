// Names for the way that a wind blows to.
import ./wind { Wind }

pub fn arrow(wind: Wind) -> Text { nearest_mark("↑ ↗ → ↘ ↓ ↙ ← ↖", wind) }

pub fn point(wind: Wind) -> Text {
  nearest_mark("N NNE NE ENE E ESE SE SSE S SSW SW WSW W WNW NW NNW", wind)
}

// The marks are evenly spaced, clockwise from north.
fn nearest_mark(marks: Str, wind: Wind) -> Text {
  choices = marks.words().list()
  steps =
    (wind.bearing() / 360.0 * F64(choices.size)).round().to_int() else panic("a wind is finite")
  choices[steps.floor_mod(choices.size)]
}

test "a wind is named by the nearest arrow and point" {
  (bearing, names) =
    each((0.0, "↑ N"), (70.0, "→ ENE"), (180.0, "↓ S"), (230.0, "↙ SW"), (355.0, "↑ N"))
  wind = Wind.blowing(bearing, 9.0)
  expect "{arrow(wind)} {point(wind)}" == names
}
