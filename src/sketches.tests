// Small countries for tests, drawn by hand.
import ./country { Country, Field, Gate }
import ./grid { Area, Tile }

// Draws roads in the map's top left corner. `+` is a lane, `=` is a ford and the rest is hedge.
pub fn roads(sketch: Str) -> Country {
  var country = Country.new()
  for y, line in sketch.lines() {
    for x, mark in line.bytes {
      if mark == '+' { country.lay(Tile { x, y }, :lane) }
      if mark == '=' { country.lay(Tile { x, y }, :ford) }
    }
  }

  country
}

// A clear field of one tile, with a gate to the north.
pub fn plot(x: Int, y: Int) -> Field {
  gate = Gate { inside: Tile { x, y }, lane: Tile { x, y: y - 1 } }
  Field { area: Area { left: x, top: y, width: 1, height: 1 }, cover: :grass, gate }
}
