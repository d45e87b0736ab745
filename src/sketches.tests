// Small countries for tests, drawn by hand.
import ./country { Country }
import ./grid { Tile }

// Draws roads in the map's top left corner. `+` is a lane, `=` is a ford and the rest is hedge.
pub fn roads(sketch: Str) -> Country {
  var country = Country.new()
  for y, line in sketch.lines() {
    for x, mark in line.bytes {
      if mark == '+' { country.lay(Tile { x, y }, :lane) }
      if mark == '=' { country.lay(Tile { x, y }, :ford) }
    }
  }

  country
}
