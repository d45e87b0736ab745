// Small countries for tests, drawn by hand, and ways to rig a setting.
import ./balloon { Balloon }
import ./chase { Chase }
import ./country { Country, Field, Gate }
import ./grid { Area, Direction, Point, Tile }
import ./setting { Setting }
import ./weather { Weather }
import ./wind { Wind }

// Draws roads in the map's top left corner. `+` is a lane, `=` is a ford and the rest is hedge.
pub fn roads(sketch: Str) -> Country {
  var country = Country.new()
  for y, line in sketch.lines() {
    for x, mark in line.bytes {
      if mark == '+' { country.lay(Tile { x, y }, :lane) }
      if mark == '=' { country.lay(Tile { x, y }, :ford) }
    }
  }

  country
}

// A clear field of one tile, with a gate to the north.
pub fn plot(x: Int, y: Int) -> Field {
  gate = Gate { inside: Tile { x, y }, lane: Tile { x, y: y - 1 } }
  Field { area: Area { left: x, top: y, width: 1, height: 1 }, cover: :grass, gate }
}

// A straight lane along the top, with her only field beside it and a steady wind toward that.
pub fn along_one_lane(field_x: Int) -> Setting {
  var country = roads("+".repeat(field_x + 4))
  country.add_field(plot(field_x, 1))
  wind = Wind { east: 50, south: 0 }
  balloon = Balloon.aloft(country.fields, Tile { x: 0, y: 1 }.middle(), wind) else panic("no field")
  Setting {
    country,
    weather: Weather { spells: [[wind; 4]] },
    balloon,
    van_start: Tile { x: 0, y: 0 },
  }
}

// The setting with the balloon moved. She needs some wind that leaves her a field.
pub fn with_balloon_at(setting: Setting, at: Point) -> Setting {
  balloons = Direction.all.filter_map(way => {
    Balloon.aloft(setting.country.fields, at, Wind { east: way.dx, south: way.dy })
  })

  Setting { ..setting, balloon: balloons[0] }
}

// The chase just after a climb is called, in a wind that puts its mark on this tile.
pub fn with_mark_on(setting: Setting, tile: Tile) -> Chase {
  (from, to) = (setting.balloon.at, tile.middle())
  wind = Wind { east: (to.x - from.x) / 24, south: (to.y - from.y) / 24 }
  var chase = Chase.new(Setting { ..setting, weather: Weather { spells: [[wind; 4]] } })
  chase.call(:climb)
  chase
}
